// Words for the claims about what a pool holds, and about what a sample should be.

import ./colors { Word }
import ./filter { fraction_bits }
import ./indirection { Entry, Slot, Table }
import ./tiling { Level, Tile, TileSize, tile_bytes }

// `texels` is all of the pool's tiles.
pub spec fn bytes_in_slot(texels: [u8], tile_size: TileSize, slot: Slot) -> [u8] {
  opaque
  size = tile_bytes(tile_size)
  if slot * size + size <= texels.size { texels[slot * size..slot * size + size] } else { [] }
}

// A tile's bytes, or none if it isn't loaded.
pub spec fn held(table: Table, texels: [u8], tile: Tile) -> [u8]? {
  if table.slot_of(tile) is some(slot) {
    bytes_in_slot(texels, table.layout.tile_size, slot)
  } else {
    none
  }
}

// Each of the table's loaded tiles has a slot that's inside `texels`.
pub spec fn has_room_for(texels: [u8], table: Table) -> Bool {
  every tile: Tile {
    if table.slot_of(tile) is some(slot) { (slot + 1) * table.layout.tile_bytes() <= texels.size }
  }
}

pub spec fn color_at(rgba: [u8], at: Int) -> [u8; 4] {
  if 0 <= at and at * 4 + 4 <= rgba.size {
    [rgba[at * 4], rgba[at * 4 + 1], rgba[at * 4 + 2], rgba[at * 4 + 3]]
  } else {
    [0; 4]
  }
}

// A sample at x and y, which are in 256ths of a painted texel, came from level `found`. That's the
// finest at `wanted` or coarser whose tile there is loaded, and `color` is the exact blend of that
// tile's own bytes.
pub spec fn is_right_at(
  table: Table,
  texels: [u8],
  x: Size,
  y: Size,
  wanted: Level,
  found: Int,
  color: [u8; 4],
) -> Bool {
  opaque
  layout = table.layout
  wanted <= found <= layout.coarsest
    and (every finer in wanted..found {
      held(table, texels, layout.covering(finer, x >> fraction_bits, y >> fraction_bits)) is none
    })
    and held(table, texels, layout.covering(found, x >> fraction_bits, y >> fraction_bits))
      is some(bytes)
    and every channel in 0..4 {
      color[channel]
        == filter.exact_channel(bytes, layout.tile_size, x >> found, y >> found, channel)
    }
}

// The same, for a position and a level as a caller gives them.
pub spec fn is_right(
  table: Table,
  texels: [u8],
  u: F64,
  v: F64,
  level: Int,
  found: Int,
  color: [u8; 4],
) -> Bool {
  layout = table.layout
  x = filter.position_of(u, layout.width)
  y = filter.position_of(v, layout.height)
  is_right_at(table, texels, x, y, level.clamp(0, layout.coarsest), found, color)
}

// It's enough to blend the tile that the table points at.
pub proof fn best_tile_is_right(
  table: Table,
  texels: [u8],
  x: Size,
  y: Size,
  wanted: Level,
  best: Entry,
  color: [u8; 4],
) {
  require wanted <= table.layout.coarsest,
    x < table.layout.width * 256,
    y < table.layout.height * 256
  require best == table.entry(table.layout.covering(wanted, x >> fraction_bits, y >> fraction_bits))
  require every channel in 0..4 {
    color[channel] == filter.exact_channel(
      bytes_in_slot(texels, table.layout.tile_size, best.slot()),
      table.layout.tile_size,
      x >> best.level(),
      y >> best.level(),
      channel,
    )
  }

  claim is_right_at(table, texels, x, y, wanted, best.level(), color)

  indirection.entry_is_finest(table, wanted, x >> fraction_bits, y >> fraction_bits)
}

pub proof fn word_has_channels(word: Word) {
  claim every channel in 0..4 {
    colors.color_of(word).bytes()[channel] == filter.byte(word, channel)
  }
}
