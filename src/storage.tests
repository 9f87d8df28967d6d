import ./plain

fn expect_plain_tiles(width: Int, height: Int, tile_size: Int, seed: Int) {
  image = plain.noise(width, height, seed)
  levels = image.levels(tile_size)
  layout = Layout(width, height, tile_size)
  var storage = SimulatedStorage.from_rows(layout, (y, edit row) => image.read_row(y, edit row))
  var texels = List.filled(layout.tile_bytes(), u8(0))
  for index in 0..layout.tile_count {
    expect storage.reads == index
    tile = layout.tile_at(index)
    storage.read_tile(tile, edit texels)
    expect texels == levels[tile.level].bordered_tile(tile.column, tile.row, tile_size)
  }
}

test "every tile reads back as it was cut, and each read is counted" {
  expect_plain_tiles(13, 6, 4, seed: 1)
  for width in 1..=10 {
    for height in 1..=10 {
      for tile_size in [1, 2, 4] { expect_plain_tiles(width, height, tile_size, seed: width) }
    }
  }
}

test "so does a larger skin's" (width: u8, height: u8, seed: u8) {
  expect_plain_tiles(Int(width) + 1, Int(height) / 4 + 1, 16, seed)
}

test "so do tiles of the default size" { expect_plain_tiles(259, 129, 128, seed: 1) }

test "a painted texel is stored as red, green, blue and alpha" {
  var storage =
    SimulatedStorage.paint(Layout(3, 2, 1), (x, y) => Color { r: u8(x), g: u8(y), b: 9 })
  var texels = [u8(0); 36]
  storage.read_tile(Tile { level: 0, column: 2, row: 1 }, edit texels)
  expect texels[16..20] == [2, 1, 9, 255]
}
