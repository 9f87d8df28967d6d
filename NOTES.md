# Notes

## Open questions
- **May a sample come from a tile that's finer than it asked for?** Here it may not, since a distant
  creature would shimmer. "The finest loaded tile that covers it" is taken to mean the finest at the
  sample's level or coarser. A sample that names no level asks for the finest, and then the words
  hold as they stand.
- **Does a skin's coarsest tile count against a frame's budget?** Here it doesn't. It's read once,
  when the skin is added, because no sample could be answered without it.
- **Does a miss also ask for the levels in between?** Here it asks only for its own tile, so the whole
  budget goes on tiles that samples named. An area then goes from blurred to sharp in one step.

## Rules that must always hold
1. Every sample comes from the finest loaded tile that covers it, and says which level that was.
2. A skin's coarsest level is never evicted, so there's always something to draw.
3. A tile's border never blends in an unrelated neighbor from the pool.
4. A frame never loads more tiles than its budget.
5. The tiles that are loaded are the most wanted ones.
6. A sample takes constant time, however large the skin and whatever is loaded.
