// A storage for the benchmarks and test programs. Its reads take no time, so that what they measure
// is the pool's own work.

import skins { Layout, Storage, Tile }

pub data Unreadable {}

// After the read that adds it, the next `outage` of them fail.
pub data Blank { shape: Layout, outage: Size = 0, reads: Size = 0 }

pub Blank is Storage {
  fn layout(self) -> Layout { @shape }

  fn read_tile(edit self, _tile: Tile, edit _texels: [u8]) fails Unreadable {
    @reads += 1
    if 1 < @reads <= 1 + @outage { fail Unreadable {} }
  }
}
