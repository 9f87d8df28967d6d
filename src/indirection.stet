// The indirection table, which points each of a skin's tiles at its best loaded version: the tile
// itself, or else the finest loaded tile that covers it.
//
// A lookup is one read. The work is done when a tile is loaded or evicted, by rewriting the entries
// of all the tiles that it covers.

import ./tiling { Layout, Level, Tile }

const slot_bits = 27
pub const max_slots = 1 << slot_bits

// A place for one tile in the pool.
pub type Slot = Int where 0 <= it < max_slots

// The level is in the high bits, so that the finer of two entries is the smaller number.
pub type Entry { bits: u32 }

pub fn Entry.new(level: Level, slot: Slot) -> Entry {
  Entry { bits: u32((level << slot_bits) | slot) }
}

pub fn Entry.level(self) -> Level { Int(@bits >> slot_bits) }
pub fn Entry.slot(self) -> Slot { Int(@bits) & (max_slots - 1) }

pub type Table { pub readonly layout: Layout, entries: List<Entry> }

// Starts with only the coarsest tile loaded.
pub fn Table.new(layout: Layout, coarsest_slot: Slot) -> Table {
  Table { layout, entries: List.filled(layout.tile_count, Entry(layout.coarsest, coarsest_slot)) }
}

// `index` is a tile's index in the layout.
pub fn Table.best(self, index: Size) -> Entry { @entries[index] }

// The tile that a sample wants, by its level and its index in the layout, and the one that it gets.
pub data Lookup { level: Level, index: Size, best: Entry }

// x and y are a texel of the painted image.
pub inline fn Table.look_up(self, level: Level, x: Size, y: Size) -> Lookup {
  index = @layout.index_at(level, x, y)
  Lookup { level, index, best: @best(index) }
}

pub fn Table.best_for(self, tile: Tile) -> Entry { @best(@layout.index_of(tile)) }

pub fn Table.is_loaded(self, tile: Tile) -> Bool { @best_for(tile).level() == tile.level }

// Points everything that the tile covers at it, apart from what already has something finer.
pub fn Table.load(edit self, tile: Tile, slot: Slot) {
  require not @is_loaded(tile)

  loaded = Entry(tile.level, slot)
  each_covered_run(@layout, tile, (start, end) => keep_finer(edit @entries[start..end], loaded))
}

// Points whatever used the tile at the best version of the next coarser one.
pub fn Table.evict(edit self, tile: Tile) {
  require @is_loaded(tile), tile.level < @layout.coarsest

  evicted = @best_for(tile)
  fallback = @best_for(Tile { level: tile.level + 1, column: tile.column / 2, row: tile.row / 2 })
  each_covered_run(@layout, tile, (start, end) => {
    redirect(edit @entries[start..end], evicted, fallback)
  })
}

// Visits the indexes of a tile and of all the finer tiles that it covers, a row at a time.
fn each_covered_run(layout: Layout, tile: Tile, visit: fn(Int, Int)) {
  for level in 0..=tile.level {
    grid = layout.grid(level)
    span = 1 << (tile.level - level)
    left = tile.column * span
    right = min(left + span, grid.columns)
    for row in tile.row * span..min((tile.row + 1) * span, grid.rows) {
      row_start = grid.first + row * grid.columns
      visit(row_start + left, row_start + right)
    }
  }
}

simd fn keep_finer(edit entries: [Entry], loaded: Entry) {
  for edit entry in entries { entry.bits = min(entry.bits, loaded.bits) }
}

simd fn redirect(edit entries: [Entry], from: Entry, to: Entry) {
  for edit entry in entries {
    entry.bits = if entry.bits == from.bits { to.bits } else { entry.bits }
  }
}
