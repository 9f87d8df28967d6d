// Words for the claims about what a pool holds, and about what a sample should be.

import ./indirection { Slot, Table }
import ./tiling { Tile, TileSize, tile_bytes }

// `texels` is all of the pool's tiles.
pub spec fn bytes_in_slot(texels: [u8], tile_size: TileSize, slot: Slot) -> [u8] {
  opaque
  size = tile_bytes(tile_size)
  if slot * size + size <= texels.size { texels[slot * size..slot * size + size] } else { [] }
}

// A tile's bytes, or none if it isn't loaded.
pub spec fn held(table: Table, texels: [u8], tile: Tile) -> [u8]? {
  if table.slot_of(tile) is some(slot) {
    bytes_in_slot(texels, table.layout.tile_size, slot)
  } else {
    none
  }
}
