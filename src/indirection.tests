// Searches upward from a tile for the first that's loaded, and returns its level and slot.
fn search(loaded: Map<Tile, Slot>, tile: Tile) -> (Int, Int) {
  if loaded.get(tile) is some(slot) { return (tile.level, slot) }
  search(loaded, Tile { level: tile.level + 1, column: tile.column / 2, row: tile.row / 2 })
}

fn expect_table_matches(table: Table, loaded: Map<Tile, Slot>) {
  for index in 0..table.layout.tile_count {
    entry = table.best(index)
    expect (entry.level(), entry.slot()) == search(loaded, table.layout.tile_at(index))
  }
}

// Each pick loads a tile, or evicts it if it's loaded.
fn toggle_tiles(layout: Layout, picks: [Int]) {
  var table = Table(layout, 0), loaded = Map.of_pairs([(layout.tile_at(0), Slot(0))])
  for step, pick in picks {
    tile = layout.tile_at(1 + pick % (layout.tile_count - 1))
    if loaded.swap_remove(tile) is none {
      table.load(tile, step + 1)
      loaded[tile] = step + 1
    } else {
      table.evict(tile)
    }

    expect_table_matches(table, loaded)
  }
}

test "every entry is what a search would find, after any loads and evictions" (picks: List<u8>) {
  // Everything is then evicted in the order that it was loaded.
  toggle_tiles(Layout(each(5, 8), each(1, 7), 1), (picks + picks).map(pick => Int(pick)))
}

test "and after every four steps in a small skin" {
  for code in 0..6 * 6 * 6 * 6 {
    toggle_tiles(Layout(4, 1, 1), [code, code / 6, code / 36, code / 216])
  }
}

test "and where rows are long enough for vectors" {
  toggle_tiles(Layout(75, 3, 1), [0, 2, 200, 5, 2, 1, 0, 200, 1, 5])
}

test "an entry has room for the last level and the last slot" {
  entry = Entry(tiling.max_level, max_slots - 1)
  expect entry.level() == tiling.max_level and entry.slot() == max_slots - 1
}
