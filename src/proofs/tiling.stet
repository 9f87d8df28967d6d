// Lemmas about a layout's tiles and their indexes.

part of tiling

pub proof fn shift_finds_tile(texel: Size, tile_size: TileSize, level: Level) {
  claim texel >> (level + tile_size.trailing_zeros()) == tile_along(texel, tile_size, level)
}

proof fn coarser_levels_come_first(layout: Layout, finer: Level, coarser: Level) {
  require finer < coarser <= layout.coarsest
  claim layout.grids[coarser].end() <= layout.grids[finer].first
  decreases coarser - finer

  if finer + 1 < coarser { coarser_levels_come_first(layout, finer + 1, coarser) }
}

pub proof fn index_is_in_range(layout: Layout, tile: Tile) {
  require layout.has(tile)
  claim 0 <= layout.index(tile) < layout.tile_count

  if tile.level > 0 { coarser_levels_come_first(layout, 0, tile.level) }
}

// No two tiles share an index.
pub proof fn index_is_unique(layout: Layout, a: Tile, b: Tile) {
  require layout.has(a), layout.has(b), layout.index(a) == layout.index(b)
  claim a == b

  if a.level < b.level { coarser_levels_come_first(layout, a.level, b.level) }
  if b.level < a.level { coarser_levels_come_first(layout, b.level, a.level) }
}

pub proof fn texel_is_covered(layout: Layout, level: Level, x: Size, y: Size) {
  require level <= layout.coarsest, x < layout.width, y < layout.height
  claim layout.has(layout.covering(level, x, y))
  claim if level < layout.coarsest {
    layout.covering(level, x, y).parent() == layout.covering(level + 1, x, y)
  }
}

pub proof fn parent_is_in_layout(layout: Layout, tile: Tile) {
  require layout.has(tile), tile.level < layout.coarsest
  claim layout.has(tile.parent())
}

pub proof fn covers_through_parent(tile: Tile, other: Tile) {
  require other.column >= 0, other.row >= 0
  claim if other.level < tile.level {
    tile.covers(other) == tile.covers(other.parent())
  } else {
    tile.covers(other) == (other == tile)
  }

  claim if tile.level <= other.level < max_level { not tile.covers(other.parent()) }
}

proof fn first_child_is_inside(coarse: Int, last: Size, level: Level, coarser: Level) {
  require level <= coarser, 0 <= coarse <= last >> coarser
  claim coarse * (1 << (coarser - level)) <= last >> level

  cases coarser - level
}

// What a tile covers at one level is a square, which starts inside the skin.
pub proof fn covers_a_square(layout: Layout, tile: Tile, level: Level) {
  require layout.has(tile), level <= tile.level

  spec span = 1 << (tile.level - level)
  claim tile.column * span < layout.grids[level].columns
      and tile.row * span < layout.grids[level].rows by {
    first_child_is_inside(tile.column, (layout.width - 1) / layout.tile_size, level, tile.level)
    first_child_is_inside(tile.row, (layout.height - 1) / layout.tile_size, level, tile.level)
  }

  claim every other: Tile {
    if other.level == level {
      tile.covers(other)
        == (tile.column * span <= other.column < tile.column * span + span
          and tile.row * span <= other.row < tile.row * span + span)
    }
  }
}

// `other` is one of the `count` tiles in a row from this one on.
pub spec fn Tile.starts_run_with(self, other: Tile, count: Int) -> Bool {
  other.level == @level and other.row == @row and @column <= other.column < @column + count
}

pub proof fn run_has_adjacent_indexes(layout: Layout, first: Tile, count: Size) {
  require layout.has(first), first.column + count <= layout.grid(first.level).columns
  claim every other: Tile {
    if layout.has(other) {
      0 <= layout.index(other) < layout.tile_count
        and first.starts_run_with(other, count)
          == (0 <= layout.index(other) - layout.index(first) < count)
    }
  } by {
    index_is_in_range(layout, other)
    offset = layout.index(other) - layout.index(first)
    if 0 <= offset < count {
      index_is_unique(layout, other, Tile { ..first, column: first.column + offset })
    }
  }
}
