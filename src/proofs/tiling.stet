// Lemmas about a layout's tiles and their indexes.

part of tiling

proof fn shift_finds_tile(texel: Size, tile_size: TileSize, level: Level) {
  claim texel >> (level + tile_size.trailing_zeros()) == tile_along(texel, tile_size, level)
}

proof fn coarser_levels_come_first(layout: Layout, finer: Level, coarser: Level) {
  require finer < coarser <= layout.coarsest
  claim layout.grids[coarser].end() <= layout.grids[finer].first
  decreases coarser - finer

  if finer + 1 < coarser { coarser_levels_come_first(layout, finer + 1, coarser) }
}

proof fn index_is_in_grid(layout: Layout, tile: Tile) {
  require layout.has(tile)
  claim layout.grids[tile.level].first <= layout.index(tile) < layout.grids[tile.level].end()
}

pub proof fn index_is_in_range(layout: Layout, tile: Tile) {
  require layout.has(tile)
  claim 0 <= layout.index(tile) < layout.tile_count

  index_is_in_grid(layout, tile)
  if tile.level > 0 { coarser_levels_come_first(layout, 0, tile.level) }
}

// No two tiles share an index.
pub proof fn index_is_unique(layout: Layout, a: Tile, b: Tile) {
  require layout.has(a), layout.has(b), layout.index(a) == layout.index(b)
  claim a == b

  index_is_in_grid(layout, a)
  index_is_in_grid(layout, b)
  if a.level < b.level { coarser_levels_come_first(layout, a.level, b.level) }
  if b.level < a.level { coarser_levels_come_first(layout, b.level, a.level) }
  index_splits(a.row, a.column, layout.grids[a.level].columns)
  index_splits(b.row, b.column, layout.grids[b.level].columns)
}
