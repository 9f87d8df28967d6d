// The limit on a skin's tiles. test/large.stet adds the largest skins, which take gigabytes.

import skins { AddError, Color, Layout, Pool, Sample, Storage, Tile }

data WasRead {}

// Only a skin of one tile can be read, so no test gets as far as making a vast table.
data Probe { shape: Layout }

Probe is Storage {
  fn layout(self) -> Layout { @shape }

  fn read_tile(edit self, _tile: Tile, edit texels: [u8]) fails WasRead {
    if @shape.tile_count > 1 { fail WasRead {} }
    texels.fill(9)
  }
}

fn square(side: Int) -> Probe { Probe { shape: Layout(side, side) } }

test "a skin that's too large is refused unread, whether or not the pool is full" {
  var pool = Pool<Probe>.new(slots: each(1, 200))
  skin = pool.add(square(4))
  expect pool.add(square(each(1 << 21, 1 << 24))) fails AddError.too_large
  expect pool.sample(skin, 0.5, 0.5) == Sample { color: Color { r: 9, g: 9, b: 9, a: 9 }, level: 0 }
}

test "tiles of another size are reported before a skin's size" {
  var pool = Pool<Probe>.new(slots: 200, tile_size: 4)
  expect pool.add(square(1 << 24)) fails AddError.other_tile_size
}

expect "{AddError.too_large}" == "the skin is too large, with over 2^28 tiles in all of its levels"

test "the limit is exactly 2^28 tiles, counting all levels" {
  var pool = Pool<Probe>.new(slots: 1, tile_size: 1)
  (largest, one_more) = (Layout(393_215, 512, tile_size: 1), Layout(1_048_544, 192, tile_size: 1))
  expect largest.tile_count == 1 << 28 and one_more.tile_count == (1 << 28) + 1
  expect pool.add(Probe { shape: largest }) fails WasRead {}
  expect pool.add(Probe { shape: one_more }) fails AddError.too_large
}
