// Storage that writes only part of a tile.

import skins { Color, Layout, Pool, Storage, Tile }

const tile_size = 4
const tile_bytes = 144

type Offset = Int where 0 <= it <= tile_bytes

// Writes `paint` to some of each tile's bytes.
data Patchy { width: Int, paint: u8, start: Offset = 0, end: Offset = tile_bytes }

Patchy is Storage {
  fn layout(self) -> Layout { Layout(@width, tile_size, tile_size) }

  fn read_tile(edit self, _tile: Tile, edit texels: [u8]) { texels[@start..@end].fill(@paint) }
}

test "the half of a tile that a read leaves unwritten is 0, and not another skin's paint" {
  var pool = Pool<Patchy>.new(200, tile_size)
  _ = pool.add(Patchy { width: 4, paint: 200 })
  skin = pool.add(Patchy { width: 4, paint: 7, end: 72 })
  expect pool.sample(skin, 0.125, 0.125).color == Color { r: 7, g: 7, b: 7, a: 7 }
  expect pool.sample(skin, 0.125, 0.875).color == Color { r: 0, g: 0, b: 0, a: 0 }
}
