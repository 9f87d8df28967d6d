// Lemmas about the table's entries.

part of indirection

spec fn redirected(entry: Entry, from: Entry, to: Entry, is_reached: Bool) -> Entry {
  if is_reached and entry == from { to } else { entry }
}

proof fn filled_table(layout: Layout, entries: [Entry], coarsest: Entry) {
  require entries.size == layout.tile_count, every entry in entries { entry == coarsest }
  claim every tile: Tile {
    if layout.has(tile) { entry_of(layout, entries, tile) == coarsest }
  } by {
    if layout.has(tile) { tiling.index_is_in_range(layout, tile) }
  }

  claim every tile: Tile {
    if layout.has(tile) and tile.level < layout.coarsest { layout.has(tile.parent()) }
  } by {
    if layout.has(tile) and tile.level < layout.coarsest { parent_is_in_layout(layout, tile) }
  }
}

// Following a texel's tiles from `level` up, the entries stay the same until the first that's
// loaded.
pub proof fn entry_is_finest(table: Table, level: Level, x: Size, y: Size) {
  require level <= table.layout.coarsest, x < table.layout.width, y < table.layout.height
  claim table.is_finest(table.entry(table.layout.covering(level, x, y)), level, x, y)
  decreases table.layout.coarsest - level

  tiling.texel_is_covered(table.layout, level, x, y)
  if level < table.layout.coarsest { entry_is_finest(table, level + 1, x, y) }
}

proof fn repointing_keeps_order(
  layout: Layout,
  before: [Entry],
  after: [Entry],
  tile: Tile,
  to: Entry,
) {
  require layout.has(tile), tile.level < layout.coarsest
  require to.level() == tile.level or to == entry_of(layout, before, tile.parent())
  require every other: Tile {
    if layout.has(other) { is_in_order(layout, before, other) }
  }

  require every other: Tile {
    if layout.has(other) {
      entry_of(layout, after, other) == redirected(
        entry_of(layout, before, other),
        entry_of(layout, before, tile),
        to,
        tile.covers(other),
      )
    }
  }

  claim entry_of(layout, after, tile) == to
  claim every other: Tile {
    if layout.has(other) {
      was = entry_of(layout, before, other)
      now = entry_of(layout, after, other)
      is_in_order(layout, after, other)
        and (other == tile
          or now == was
          or (was.level() != other.level and now.level() != other.level))
    }
  } by {
    parent_is_in_layout(layout, tile)
    tiling.covers_through_parent(tile, other)
    if other.level < layout.coarsest { parent_is_in_layout(layout, other) }
  }
}
