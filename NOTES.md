# Notes

## Rules that must always hold
1. Every sample comes from the finest loaded tile that covers it, and says which level that was. It
   never uses a finer level than it asked for, since a distant creature would shimmer.
2. A skin's coarsest tile is never evicted or dropped, so there's always something to draw. It
   changes only when it's stale, by a successful read of that same tile.
3. A tile's border never blends in an unrelated neighbor from the pool. A tile never shows bytes
   that were read for another tile, nor a row those of another row.
4. A frame never makes more reads than its budget, counting the tiles in between, the stale ones
   and the reads that fail.
5. The tiles that are loaded are the most wanted ones. Each read goes to the first in line (see
   below) that's stale or worth a slot, in a skin that hasn't had a read fail in that frame. So a
   skin whose storage fails costs the others at most one read a frame.
6. A sample takes constant time, however large the skin and whatever is loaded.
7. A view that fits in the pool gets sharp, whatever was seen before it, and a gradual frame makes
   none of its samples coarser.
8. In a gradual frame, each tile that arrives, unless it's stale, lessens the blur, even counting
   the tile that it evicts. So a still view never gets blurrier overall, and stops loading, in a
   pool of any size, unless the caller drops a tile or adds a skin.
9. Once a tile has been dropped, no sample shows the copy that the pool had, unless it's stale.
   Dropping it changes no other tile, in any skin.

## Other rules

### What a frame wants
- Misses are counted afresh each frame, up to 2^32 - 1 for each tile. In an ordinary frame, a miss
  asks only for its own tile.
- A view fits if the pool could hold all the tiles that its frame asked for. A stale tile doesn't
  count in that, and is read even if no slot is spare.
- If a tile is dropped, or `add` evicts it, an ordinary frame forgets the samples that it had
  already served. A gradual frame still wants it for them, but doesn't report it as missing.
- In a gradual frame, a tile's gain is the blur that its arrival would take away. A slot's cost is
  the blur that evicting its tile would then add. Both follow the frame's earlier loads, so a tile
  may arrive and be evicted in one frame.

### The order of the line
Each of these settles the ties of the one before.
1. In every eighth frame, tiles whose last read failed go first.
2. The tile with the fewest failures in a row goes first, in whichever kind of frame they were.
3. A stale tile goes first, and then the most missed, or in a gradual frame the one with most gain.
4. The earlier skin goes first, then the coarser tile, the upper row and the left column.

### Which slot is taken
- An empty slot goes first, and then that of the least used tile. That's the least sampled in this
  frame, then the longest idle, and then the least sampled when it was last used. `add` and an
  ordinary frame go by this alone, and a gradual frame uses it among its cheapest slots.
- A tile that has just arrived counts as used by the samples that missed it, or in a gradual frame
  by those that it sharpened. In that frame it outlasts an older tile that's used equally.
- If an ordinary frame's view fits, a tile that samples only fell back on gives way, so its area may
  be coarser for a while. If it doesn't fit, those samples count for the tile, so after a zoom the
  view can stay evenly blurred.
- In a gradual frame, a tile is worth a slot if its gain is more than its cheapest slot's cost.

### Skins and samples
- `add` refuses a skin if its tiles are of another size, or else if it has too many, or else if
  every slot holds a coarsest tile.
- A position beyond the skin gets the edge, and doesn't wrap around. NaN counts as 0, and a level
  that the skin doesn't have counts as the nearest one.
- Positions are rounded down to a 256th of a texel. So if a side isn't a power of two, a texel's
  center may take a 256th of its neighbor's color. Levels aren't blended with each other.
- Each texel of a coarser level is the mean of four, with a half rounded to even. An odd last row or
  column pairs with itself. Channels are averaged as they're stored, with no gamma and no weighting
  by alpha, so transparent skins should be premultiplied.
