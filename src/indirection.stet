// The indirection table, which points each of a skin's tiles at its best loaded version: the tile
// itself, or else the finest loaded tile that covers it.
//
// A lookup is one read. The work is done when a tile is loaded or evicted, by rewriting the entries
// of all the tiles that it covers.

part proofs/indirection

import ./tiling {
  Layout, Level, Tile, covers_a_square, parent_is_in_layout, run_has_adjacent_indexes,
}

const slot_bits = 27
pub const max_slots = 1 << slot_bits

// A place for one tile in the pool.
pub type Slot = Int where 0 <= it < max_slots

// A loaded tile's level and slot.
pub type Entry { bits: u32 }
  claim @bits >> slot_bits <= tiling.max_level

pub fn Entry.new(level: Level, slot: Slot) -> Entry {
  claim result.level() == level and result.slot() == slot

  Entry { bits: u32((level << slot_bits) | slot) }
}

pub fn Entry.level(self) -> Level { Int(@bits >> slot_bits) }
pub fn Entry.slot(self) -> Slot { Int(@bits) & (max_slots - 1) }

pub type Table { pub readonly layout: Layout, entries: List<Entry> }
  claim @entries.size == @layout.tile_count
  claim every tile: Tile {
    if @layout.has(tile) { is_in_order(@layout, @entries, tile) }
  }

// A tile's entry is either its own, or the same as that of the next coarser tile.
spec fn is_in_order(layout: Layout, entries: [Entry], tile: Tile) -> Bool {
  entry = entry_of(layout, entries, tile)
  entry.level() == tile.level
    or (tile.level < entry.level() <= layout.coarsest
      and entry == entry_of(layout, entries, tile.parent()))
}

spec fn entry_of(layout: Layout, entries: [Entry], tile: Tile) -> Entry {
  opaque
  entries.get(layout.index(tile)) else Entry { bits: 0 }
}

pub spec fn Table.entry(self, tile: Tile) -> Entry { entry_of(@layout, @entries, tile) }

// Where a tile is, if it's loaded. Only `load` and `evict` change this, and only for their own
// tile.
pub spec fn Table.slot_of(self, tile: Tile) -> Slot? {
  opaque

  claim if result is not none { @layout.has(tile) }
  claim if tile == @layout.coarsest_tile() { result is not none }

  if @layout.has(tile) and @entry(tile).level() == tile.level { @entry(tile).slot() } else { none }
}

// `best` is the finest loaded tile at `level` or coarser that covers the painted texel at x and y.
pub spec fn Table.is_finest(self, best: Entry, level: Level, x: Size, y: Size) -> Bool {
  level <= best.level()
    and @slot_of(@layout.covering(best.level(), x, y)) == best.slot()
    and every finer in level..best.level() { @slot_of(@layout.covering(finer, x, y)) is none }
}

// Starts with only the coarsest tile loaded.
pub fn Table.new(layout: Layout, coarsest_slot: Slot) -> Table {
  claim result.layout == layout
  claim every tile: Tile {
    result.slot_of(tile) == if tile == layout.coarsest_tile() { coarsest_slot } else { none }
  }

  coarsest = Entry(layout.coarsest, coarsest_slot)
  entries = List.filled(layout.tile_count, coarsest)
  proof filled_table(layout, entries, coarsest)
  Table { layout, entries }
}

// `index` is a tile's index in the layout.
pub fn Table.best(self, index: Size) -> Entry { @entries[index] }

// The tile that a sample wants, by its level and its index in the layout, and the one that it gets.
pub data Lookup { level: Level, index: Size, best: Entry }

// This is what `look_up` returns for the painted texel at x and y.
pub spec fn Table.gives(self, lookup: Lookup, x: Size, y: Size) -> Bool {
  tile = @layout.covering(lookup.level, x, y)
  lookup.index == @layout.index(tile) and lookup.best == @entry(tile)
}

// x and y are a texel of the painted image.
pub inline fn Table.look_up(self, level: Level, x: Size, y: Size) -> Lookup {
  claim result.level == level and @gives(result, x, y)
  claim @is_finest(result.best, level, x, y)

  index = @layout.index_at(level, x, y)
  proof entry_is_finest(self, level, x, y)
  Lookup { level, index, best: @best(index) }
}

pub fn Table.best_for(self, tile: Tile) -> Entry {
  claim @layout.has(tile) and result == @entry(tile)

  @best(@layout.index_of(tile))
}

pub fn Table.is_loaded(self, tile: Tile) -> Bool {
  claim @layout.has(tile) and result == (@slot_of(tile) is not none)

  @best_for(tile).level() == tile.level
}

// Points everything that the tile covers at it, apart from what already has something finer.
pub fn Table.load(edit self, tile: Tile, slot: Slot) {
  require not @is_loaded(tile)
  claim @layout == old @layout and @slot_of(tile) == slot
  claim every other: Tile {
    other == tile or @slot_of(other) == (old self).slot_of(other)
  }

  @repoint(tile, Entry(tile.level, slot))
}

// Points whatever used the tile at the best version of the next coarser one.
pub fn Table.evict(edit self, tile: Tile) {
  require @is_loaded(tile), tile.level < @layout.coarsest
  proved require @slot_of(tile) is not none, tile.level < @layout.coarsest
  claim @layout == old @layout and @slot_of(tile) is none
  claim every other: Tile {
    other == tile or @slot_of(other) == (old self).slot_of(other)
  }

  @repoint(tile, @best_for(tile.parent()))
}

// Changes a tile's entry, and those of the finer tiles that fall back on it.
fn Table.repoint(edit self, tile: Tile, to: Entry) {
  proved require @layout.has(tile), tile.level < @layout.coarsest
  proved require to.level() == tile.level or to == @entry(tile.parent())
  claim @layout == old @layout and @entry(tile) == to
  claim every other: Tile {
    other == tile or @slot_of(other) == (old self).slot_of(other)
  }

  spec before = @entries
  redirect_covered(@layout, edit @entries, tile, from: @best_for(tile), to)
  proof repointing_keeps_order(@layout, before, @entries, tile, to)
}

// Redirects the entries of a tile and of all the finer tiles that it covers, a row at a time.
fn redirect_covered(layout: Layout, edit entries: [Entry], tile: Tile, from: Entry, to: Entry) {
  proved require layout.has(tile), entries.size == layout.tile_count
  claim every other: Tile {
    if layout.has(other) {
      entry_of(layout, entries, other)
        == redirected(entry_of(layout, old entries, other), from, to, tile.covers(other))
    }
  }

  for level in 0..tile.level + 1 {
    invariant every other: Tile {
      if layout.has(other) {
        is_done = other.level < level and tile.covers(other)
        entry_of(layout, entries, other)
          == redirected(entry_of(layout, old entries, other), from, to, is_done)
      }
    }

    grid = layout.grid(level)
    span = 1 << (tile.level - level)
    left = tile.column * span
    right = min(left + span, grid.columns)
    top = tile.row * span
    proof covers_a_square(layout, tile, level)
    for row in top..min(top + span, grid.rows) {
      invariant every other: Tile {
        if layout.has(other) {
          is_done =
            (other.level < level or other.level == level and other.row < row) and tile.covers(other)
          entry_of(layout, entries, other)
            == redirected(entry_of(layout, old entries, other), from, to, is_done)
        }
      }

      redirect_row(layout, edit entries, Tile { level, column: left, row }, right - left, from, to)
    }
  }
}

// Redirects the entries of `count` tiles that are side by side.
inline fn redirect_row(
  layout: Layout,
  edit entries: [Entry],
  first: Tile,
  count: Size,
  from: Entry,
  to: Entry,
) {
  proved require layout.has(first), first.column + count <= layout.grid(first.level).columns
  proved require entries.size == layout.tile_count
  claim every other: Tile {
    if layout.has(other) {
      entry_of(layout, entries, other) == redirected(
        entry_of(layout, old entries, other),
        from,
        to,
        first.starts_run_with(other, count),
      )
    }
  }

  proof run_has_adjacent_indexes(layout, first, count)
  start = layout.index_of(first)
  redirect(edit entries[start..start + count], from, to)
}

simd fn redirect(edit entries: [Entry], from: Entry, to: Entry) {
  claim every at, entry in old entries {
    entries[at] == if entry == from { to } else { entry }
  }

  for edit entry in entries {
    entry.bits = if entry.bits == from.bits { to.bits } else { entry.bits }
  }
}
