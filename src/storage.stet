// Where a skin's tiles are kept while they aren't loaded.

import ./colors { Color }
import ./cutter
import ./tiling { Layout, Tile }

// The tiles of one skin. To keep them somewhere of your own, such as a file, save what `cut` hands
// over, and implement this to read it back.
pub trait Storage: Owned {
  type Failure

  // A pool asks for this once, when the skin is added.
  layout(self) -> Layout

  // Fills `texels`, which has `layout().tile_bytes()` bytes, with a tile as `cut` made it.
  read_tile(edit self, tile: Tile, edit texels: [u8]) fails Self.Failure
}

// Stands in for a disk. It keeps every tile in memory, and counts how many have been read. It's
// unique so that gigabytes are never copied by accident.
pub unique type SimulatedStorage { shape: Layout, tiles: List<u8>, pub readonly reads: Size = 0 }

// Cuts up an image. `read_row` is called for each row in turn, and fills it with RGBA bytes.
pub fn SimulatedStorage.from_rows<E>(
  layout: Layout,
  read_row: fn(Int, edit [u8]) fails E,
) -> SimulatedStorage fails E {
  var tiles = List.filled(layout.tile_count * layout.tile_bytes(), u8(0))
  cutter.cut(layout, read_row, (tile, texels) => {
    start = layout.index_of(tile) * texels.size
    tiles[start..start + texels.size].copy_from(texels)
  })

  SimulatedStorage { shape: layout, tiles }
}

// Cuts up the image whose texel at each x and y is `color_at(x, y)`.
pub fn SimulatedStorage.paint(layout: Layout, color_at: fn(Int, Int) -> Color) -> SimulatedStorage {
  SimulatedStorage.from_rows(layout, (y, edit row) => {
    for x in 0..layout.width { color_at(x, y).write(edit row, x) }
  })
}

pub SimulatedStorage is Storage {
  fn layout(self) -> Layout { @shape }

  fn read_tile(edit self, tile: Tile, edit texels: [u8]) {
    start = @shape.index_of(tile) * @shape.tile_bytes()
    texels.copy_from(@tiles[start..start + @shape.tile_bytes()])
    @reads += 1
  }
}
