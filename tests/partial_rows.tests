// Images whose rows are only partly written.

import skins { Layout, SimulatedStorage, Storage }

// Returns each tile's bytes by its index, from the simulated storage or as they're cut for another.
fn tiles_of(layout: Layout, is_simulated: Bool, read_row: fn(Int, edit [u8])) -> List<List<u8>> {
  var tiles = List.filled(layout.tile_count, List.filled(layout.tile_bytes(), u8(0)))
  if is_simulated {
    var storage = SimulatedStorage.from_rows(layout, read_row)
    for index, edit texels in tiles { storage.read_tile(layout.tile_at(index), edit texels) }
  } else {
    skins.cut(layout, read_row, (tile, texels) => tiles[layout.index_of(tile)].copy_from(texels))
  }

  tiles
}

// Its tiles are 6 texels a side with their borders, and each level has one column of them.
const column = Layout(4, 16, tile_size: 4)

// The bytes of each of a level's rows.
fn rows_at(tiles: [List<u8>], level: Int) -> List<List<u8>> {
  List.filled_by(column.height_at(level), y => {
    start = ((y % 4 + 1) * 6 + 1) * 4
    copy tiles[column.grid(level).first + y / 4][start..start + column.width_at(level) * 4]
  })
}

test "a row that isn't written is 0, and not another row's paint" {
  tiles = tiles_of(column, each(true, false), (y, edit row) => if y == 0 { row.fill(200) })
  for level, paint in [u8(200), 100, 50] {
    for y, row in rows_at(tiles, level) {
      expect row == List.filled(row.size, if y == 0 { paint } else { 0 })
    }
  }
}

test "so is the rest of a row that's partly written" {
  tiles = tiles_of(column, each(true, false), (y, edit row) => {
    if y == 0 { row.fill(200) }
    if y == 6 { row[..4].fill(9) }
  })

  expect rows_at(tiles, level: 0)[6] == List.filled(4, u8(9)) + List.filled(12, u8(0))
}
