# Notes

## Open questions
None.

## Rules that must always hold
1. Every sample comes from the finest loaded tile that covers it, and says which level that was.
2. A skin's coarsest level is never evicted or dropped, so there's always something to draw. It
   changes only when it's stale, by a successful read of that same tile.
3. A tile's border never blends in an unrelated neighbor from the pool.
4. A frame never makes more reads than its budget, counting the tiles in between, the stale ones
   and the reads that fail.
5. The tiles that are loaded are the most wanted ones: the stale ones, and then the most missed in
   an ordinary frame, or those with the most gain in a gradual one. There are two exceptions. One
   whose last read failed goes behind the others, or ahead of them in every eighth frame. And a
   skin's loading ends for the frame when one of its reads fails.
6. A sample takes constant time, however large the skin and whatever is loaded.
7. A view that fits in the pool gets sharp, whatever was seen before it.
8. A skin whose storage fails costs the other skins at most one read a frame.
9. A tile never shows bytes that were read for another tile, nor a row those of another row.
10. In a gradual frame, each tile that arrives, unless it's stale, lessens the blur, even counting
    the tile that it evicts. So a still view never gets blurrier overall, and stops loading, in a
    pool of any size, unless the caller drops a tile or adds a skin.
11. If all the tiles that a frame asked for would fit in the pool, ending it gradually makes none of
    its samples coarser.
12. Once a tile has been dropped, no sample shows the copy of it that the pool had, unless it's
    stale. So once a skin's changed tiles have all been rewritten and dropped, and no tile is stale,
    no sample shows its old paint.
13. Dropping a tile leaves every other tile as it was, in its own skin and in the others.

## Other rules
- A sample never uses a tile that's finer than it asked for, since a distant creature would shimmer.
  So "the finest loaded tile" is the finest at the sample's level or coarser.
- In an ordinary frame, a miss asks only for its own tile, and not for the levels in between. So an
  area goes from blurred to sharp in one step.
- Misses are counted afresh each frame. A tile that wasn't loaded is forgotten until it's missed
  again.
- A skin's coarsest tile is first read when it's added, and that's outside any frame's budget.
- Dropping a coarsest tile makes it stale until a read of it succeeds. Of stale tiles with the same
  number of failures in a row, the earlier skin's is read first.
- A stale tile doesn't count in whether the view fits, and is read even if no slot is spare.
- Of equally missed tiles, the earlier skin's is loaded first, and then the coarser one.
- An ordinary frame's load takes an empty slot, or else that of the least used tile. That's the one
  that has been idle longest, and among those, the least sampled when it was last used. A tile that
  has just arrived counts as used by the samples that missed it.
- If all the tiles that an ordinary frame asked for would fit in the pool, none of them is evicted.
  A tile that samples only fell back on then gives way, so its area may be coarser until its tiles
  arrive.
- If they wouldn't fit, a tile that was sampled in this frame only gives way to one that was missed
  more often than that. So the view settles down, and leaves its budget unused. It keeps its coarser
  tiles, so after a zoom it can stay evenly blurred.
- The slot that a failed read would have filled goes to the next tile. A tile that can't be read
  still counts in deciding whether an ordinary frame's view fits.
- Among tiles whose last read failed, the one with the fewest failures in a row goes first, and then
  the most wanted. That's so whether they're behind the others or ahead of them.
- A gradual frame goes by blur: the levels by which the frame's samples would be coarser than they
  asked for, if they were taken again now. So a sample still wants a tile that was dropped, or that
  `add` evicted, later in its frame, though the report doesn't count that tile as missing.
- An ordinary frame forgets the samples that got such a tile before it left. They don't ask for it
  again, or count in deciding whether the view fits.
- A tile's gain is the blur that its arrival would take away. A slot's cost is the blur that
  evicting its tile would add once the wanted one had arrived. A tile is worth a slot if its gain is
  more than its cheapest slot's cost.
- Each read of a gradual frame goes to the tile with the most gain, of those that are worth a slot,
  and takes its cheapest slot. Gains and costs are those after the frame's earlier loads, so a tile
  may arrive and be evicted in one frame.
- Equal gains go to the earlier skin, then the coarser tile, the upper row and the left column.
- Of equally cheap slots, an empty one goes first, and then the least used. That goes by the samples
  as they were really taken, and a tile that has just arrived counts as used by those it sharpened.
  If two count as used equally in this frame, one that has just arrived stays.
- Both kinds of frame share one numbering, and one record of failures.
- In either kind, a tile's misses in one frame are only counted up to 2^32 - 1. Blur is reckoned
  from those counts.
- Adding a skin to a full pool evicts the least used tile. It's refused if its tiles are of another
  size, or else if it has too many, or else if every slot holds a coarsest tile. A skin can't be
  removed.
- A tile may be dropped at any time, and unless it's a coarsest one, its slot is then empty. That
  reads nothing, and leaves the record of failures and the numbering of frames alone. It takes about
  as long as evicting the tile, however many slots there are.
- Using another pool's handle is the caller's mistake. It may sample a different skin, or panic.
- The simulated storage needn't hold every level. It makes level 1 and each tile's border as a tile
  is read, with the same bytes that `cut` gives.
- A position beyond the skin gets the edge, and doesn't wrap around. NaN counts as 0, and a level
  that the skin doesn't have counts as the nearest one.
- Positions are rounded down to a 256th of a texel. So if a side isn't a power of two, a texel's
  center may take a 256th of its neighbor's color. Levels aren't blended with each other.
- Each texel of a coarser level is the mean of four, with a half rounded to even. An odd last row or
  column pairs with itself. Channels are averaged as they're stored, with no gamma and no weighting
  by alpha, so transparent skins should be premultiplied.
