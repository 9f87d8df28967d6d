# Notes

## Open questions
- **Should a view that's too large for the pool give up its coarser tiles?** Here it keeps them, so
  after a zoom it can stay evenly blurred. Otherwise it would be sharp in places, and at the
  coarsest level in the rest.
- **Should the pool catch its caller's slips?** Here a handle from another pool may sample a
  different skin. Catching that would take an id for each pool.
- **May a sample come from a tile that's finer than it asked for?** Here it may not, since a distant
  creature would shimmer. "The finest loaded tile that covers it" is taken to mean the finest at the
  sample's level or coarser. A sample that names no level asks for the finest, and then the words
  hold as they stand.
- **Does a skin's coarsest tile count against a frame's budget?** Here it doesn't. It's read once,
  when the skin is added, because no sample could be answered without it.
- **Does a miss also ask for the levels in between?** Here it asks only for its own tile, so the
  whole budget goes on tiles that samples named. An area then goes from blurred to sharp in one
  step.
- **Must the simulated storage hold every level?** Here it doesn't hold level 1, or any tile's
  border. It makes them as a tile is read, which saves a fifth of its memory and gives the same
  bytes. `cut` still hands over every tile, whole.

## Rules that must always hold
1. Every sample comes from the finest loaded tile that covers it, and says which level that was.
2. A skin's coarsest level is never evicted, so there's always something to draw.
3. A tile's border never blends in an unrelated neighbor from the pool.
4. A frame never makes more reads than its budget, counting those that fail.
5. The tiles that are loaded are the most wanted ones, apart from any whose last read failed, and
   those of a skin that has had a read fail in this frame.
6. A sample takes constant time, however large the skin and whatever is loaded.
7. A view that fits in the pool gets sharp, whatever was seen before it.
8. A skin whose storage fails costs the other skins at most one read a frame.
9. A tile never shows bytes that were read for another tile.

## Other rules
- Misses are counted afresh each frame. A tile that wasn't loaded is forgotten until it's missed
  again.
- Of equally missed tiles, the earlier skin's is loaded first, and then the coarser one.
- A load takes an empty slot, or else that of the least used tile. That's the one that has been idle
  longest, and among those, the least sampled when it was last used. A tile that has just arrived
  counts as used by the samples that missed it.
- If all the tiles that a frame asked for would fit in the pool, none of them is evicted. A tile
  that samples only fell back on then gives way, so its area may be coarser until its tiles arrive.
- If they wouldn't fit, a tile that was sampled in this frame only gives way to one that was missed
  more often than that. So the view settles down, and leaves its budget unused.
- The slot that a failed read would have filled goes to the next tile. A tile that can't be read
  still counts in deciding whether the view fits.
- Among tiles whose last read failed, the one with the fewest failures in a row goes first, and then
  the most missed. That's so whether they're behind the others or ahead of them.
- Adding a skin to a full pool evicts the least used tile. It's refused if its tiles are of another
  size, or else if it has too many, or else if every slot holds a coarsest tile. A skin can't be
  removed.
- A position beyond the skin gets the edge, and doesn't wrap around. NaN counts as 0, and a level
  that the skin doesn't have counts as the nearest one.
- Positions are rounded down to a 256th of a texel. So if a side isn't a power of two, a texel's
  center may take a 256th of its neighbor's color. Levels aren't blended with each other.
- Each texel of a coarser level is the mean of four, with a half rounded to even. An odd last row or
  column pairs with itself. Channels are averaged as they're stored, with no gamma and no weighting
  by alpha, so transparent skins should be premultiplied.
