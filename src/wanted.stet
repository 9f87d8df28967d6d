// Counts how many of this frame's samples missed each of a skin's tiles.

// Both lists have room for every tile, so a miss is never dropped and never allocates. The first
// `size` items of `indexes` are the tiles that were missed, so nothing has to scan the others.
pub type Misses { counts: List<u32>, indexes: List<Size>, pub readonly size: Size = 0 }

pub fn Misses.new(tile_count: Size) -> Misses {
  Misses { counts: List.filled(tile_count, u32(0)), indexes: List.filled(tile_count, Size(0)) }
}

pub inline fn Misses.record(edit self, index: Size, samples: Size = 1) {
  require samples > 0

  count = @counts[index]
  if count == 0 {
    @indexes[@size] = index
    @size += 1
  }

  // Tiles that are missed over four billion times in one frame count as equally wanted.
  @counts[index] = u32(min(count + samples, u32.max_value()))
}

// Visits the index and the count of each tile that was missed, and forgets them.
pub fn Misses.drain(edit self, visit: fn(Size, Size)) {
  for index in @indexes[..@size] { visit(index, replace(edit @counts[index], 0)) }
  @size = 0
}
