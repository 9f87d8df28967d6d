// Which tiles this frame's samples missed, and which of those to load first.

// Both lists have room for every tile, so a miss is never dropped and never allocates. The first
// `size` items of `indexes` are the tiles that were missed, so nothing has to scan the others.
pub type Misses { counts: List<u32>, indexes: List<Size>, pub readonly size: Size = 0 }

pub fn Misses.new(tile_count: Size) -> Misses {
  Misses { counts: List.filled(tile_count, u32(0)), indexes: List.filled(tile_count, Size(0)) }
}

pub inline fn Misses.record(edit self, index: Size, samples: u32 = 1) {
  require samples > 0

  count = @counts[index]
  if count == 0 {
    @indexes[@size] = index
    @size += 1
  }

  // Tiles that are missed over four billion times in one frame count as equally wanted.
  @counts[index] = count.saturating_add(samples)
}

// Visits the index and the count of each tile that was missed, and forgets them.
pub fn Misses.drain(edit self, visit: fn(Size, Size)) {
  for index in @indexes[..@size] { visit(index, replace(edit @counts[index], 0)) }
  @size = 0
}

// A tile that was missed. `skin` is its skin's position in the pool, and `index` its own in the
// skin.
pub data Request { skin: Size, index: Size, misses: Size, failed_reads: Int }

// A tile that couldn't be read waits behind the others, or it could spoil every frame's loading. A
// tie goes to the skin that was added first, and then to the coarser tile, whose index is lower.
pub fn is_more_wanted(a: Request, b: Request) -> Bool {
  (a.failed_reads, -a.misses, a.skin, a.index) < (b.failed_reads, -b.misses, b.skin, b.index)
}
