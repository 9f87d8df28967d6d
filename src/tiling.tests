test "the coarsest level is the first that fits in one tile" {
  expect Layout(1, 1).coarsest == 0
  expect Layout(128, 128).coarsest == 0
  expect Layout(129, 1).coarsest == 1
  expect Layout(5, 256).coarsest == 1
  expect Layout(5, 257).coarsest == 2
  expect Layout(max_side, max_side, 1).coarsest == max_level
}

test "an odd size is rounded up at each level" {
  layout = Layout(9, 5, 2)
  expect [0, 1, 2, 3].map(level => layout.width_at(level)) == [9, 5, 3, 2]
  expect [0, 1, 2, 3].map(level => layout.height_at(level)) == [5, 3, 2, 1]
  expect layout.tile_count == 5 * 3 + 3 * 2 + 2 + 1
  expect layout.tile_bytes() == 4 * 4 * 4
}

test "a tile outside the skin isn't part of it" {
  layout = Layout(9, 5, 2)
  expect layout.has(Tile { level: 0, column: 4, row: 2 })
  for (level, column, row) in [(0, 5, 0), (0, 0, 3), (0, -1, 0), (0, 0, -1), (4, 0, 0)] {
    expect not layout.has(Tile { level, column, row })
  }
}

test "each tile has an index of its own" {
  layout = Layout(each(1, 7, 16, 33), each(1, 8, 21), each(1, 4))
  expect layout.tile_at(0) == Tile { level: layout.coarsest, column: 0, row: 0 }
  for index in 0..layout.tile_count { expect layout.index_of(layout.tile_at(index)) == index }
}

test "the last index is the bottom right tile, at any size" (width: Side, height: Side) {
  layout = Layout(width, height, each(1, 128, max_tile_size))
  size = layout.tile_size
  corner = Tile { level: 0, column: (width - 1) / size, row: (height - 1) / size }
  expect layout.tile_at(layout.tile_count - 1) == corner
}

test "a texel is in the tile that covers it, at each level" {
  layout = Layout(9, 5, 2)
  (level, x, y) = (each(0..=3), each(0..9), each(0..5))
  tile = Tile { level, column: x / (2 << level), row: y / (2 << level) }
  expect layout.tile_at(layout.index_at(level, x, y)) == tile
}

// The pixel's size is given in texels.
fn level_for_pixel(across: F64, down: F64) -> Int {
  Layout(4096, 1024).level_for(across / 4096.0, down / 1024.0)
}

test level_for_pixel {
  0.0, 0.0            => 0
  1.99, 1.0           => 0
  2.0, 1.0            => 1
  1.0, 7.9            => 2
  -8.0, 1.0           => 3
  0.0 / 0.0, 4.0      => 2
  F64.infinity(), 1.0 => 5
}
