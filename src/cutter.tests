import ./plain

fn expect_plain_tiles(width: Int, height: Int, tile_size: Int, seed: Int) {
  image = plain.noise(width, height, seed)
  var expected = Map<Tile, List<u8>>()
  for level, shrunk in image.levels(tile_size) {
    for row in 0..shrunk.height.ceil_div(tile_size) {
      for column in 0..shrunk.width.ceil_div(tile_size) {
        expected[Tile { level, column, row }] = shrunk.bordered_tile(column, row, tile_size)
      }
    }
  }

  cut(
    Layout(width, height, tile_size),
    (y, edit row) => image.read_row(y, edit row),
    (tile, texels) => { expect expected.swap_remove(tile) == copy texels },
  )

  expect expected.is_empty()
}

test "a small image of any shape is cut into the plain version's tiles, each once" {
  for width in 1..=10 {
    for height in 1..=10 {
      for tile_size in [1, 2, 4] { expect_plain_tiles(width, height, tile_size, seed: width) }
    }
  }
}

test "so is a larger one" (width: u8, height: u8, seed: u8) {
  expect_plain_tiles(Int(width) + 1, Int(height) / 4 + 1, 8, seed)
}

test "so is one with tiles of the default size" { expect_plain_tiles(257, 129, 128, seed: 1) }

test "white stays white at every level" {
  cut(
    Layout(37, 19, 2),
    (_, edit row) => row.fill(255),
    (_, texels) => { expect texels.all(byte => byte == 255) },
  )
}

test "rows are read once each, from the top" {
  var rows = List<Int>()
  cut(Layout(8, 5, 2), (y, edit _row) => rows.push(y), (_, _) => {})
  expect rows == [0, 1, 2, 3, 4]
}

data Unreadable { y: Int }

test "tiles leave as soon as they're complete, and cutting stops at a row that can't be read" {
  var tiles = List<Tile>()
  expect cut(
    Layout(8, 64, 4),
    (y, edit _row) => if y >= 5 { fail Unreadable { y } },
    (tile, _) => tiles.push(tile),
  ) fails Unreadable { y: 5 }

  expect tiles == [Tile { level: 0, column: 0, row: 0 }, Tile { level: 0, column: 1, row: 0 }]
}
