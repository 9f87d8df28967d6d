// Small frames of one skin, for the tests in this folder.

import ../cache { Cache, Miss }
import ../tiling { Layout }
import ./blur { BlurTree }

// Its levels have 18, 6, 2 and 1 tiles.
pub const layout = Layout(6, 3, tile_size: 1)

// Any tile but the coarsest. A tile's slot is its index.
pub type Index = Int where 1 <= it <= 26
pub type Few = Int where 1 <= it <= 5
pub data Ask { index: Index, samples: Few }

pub fn tree_of(asks: [Ask], loaded: [Int]) -> BlurTree {
  bytes = List.filled(layout.tile_bytes(), u8(0))
  var held = Cache(layout.tile_count, layout.tile_size)
  held.add(layout, slot: 0, bytes)
  for index in loaded {
    held.load(0, layout.tile_at(index), slot: index, bytes, uses: 0)
  }

  BlurTree(held, [], asks.map(ask => Miss { skin: 0, index: ask.index, count: ask.samples }))
}
