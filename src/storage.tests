import ./plain

test "every tile reads back as it was cut, and each read is counted" {
  image = plain.noise(13, 6, seed: 1)
  levels = image.levels(4)
  layout = Layout(13, 6, 4)
  var storage = SimulatedStorage.from_rows(layout, (y, edit row) => image.read_row(y, edit row))
  var texels = List.filled(layout.tile_bytes(), u8(0))
  for index in 0..layout.tile_count {
    expect storage.reads == index
    tile = layout.tile_at(index)
    storage.read_tile(tile, edit texels)
    expect texels == levels[tile.level].bordered_tile(tile.column, tile.row, 4)
  }
}

test "a painted texel is stored as red, green, blue and alpha" {
  var storage =
    SimulatedStorage.paint(Layout(3, 2, 1), (x, y) => Color { r: u8(x), g: u8(y), b: 9 })
  var texels = [u8(0); 36]
  storage.read_tile(Tile { level: 0, column: 2, row: 1 }, edit texels)
  expect texels[16..20] == [2, 1, 9, 255]
}
