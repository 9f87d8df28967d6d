// A user's own storage, which keeps a skin's tiles in a file.

import io
import skins { Color, Layout, Pool, Sample, Storage, Tile }
import system { FakeDisk }

with Fs, Disk, FileInfo, FileControl = FakeDisk.new()

data CutShort {}

type TileFile { shape: Layout, file: io.File }

TileFile is Storage {
  fn layout(self) -> Layout { @shape }

  fn read_tile(edit self, tile: Tile, edit texels: [u8]) fails io.Error | CutShort {
    size = @file.read_at(@shape.index_of(tile) * texels.size, edit texels)
    if size < texels.size { fail CutShort {} }
  }
}

test "a skin can be cut into a file, and loaded from it" {
  layout = Layout(40, 20, 8)
  file = io.open_to_write("newt.tiles")
  skins.cut(
    layout,
    (y, edit row) => row.fill(u8(y)),
    (tile, texels) => { file.write_at(layout.index_of(tile) * texels.size, texels) },
  )

  file.close()

  var pool = Pool<TileFile>.new(slots: 2, tile_size: 8)
  newt = pool.add(TileFile { shape: layout, file: io.open("newt.tiles") })
  expect pool.sample(newt, 0.5, 0.625).level == 3
  _ = pool.end_frame(budget: 1)
  expect pool.sample(newt, 0.5, 0.625)
    == Sample { color: Color { r: 12, g: 12, b: 12, a: 12 }, level: 0 }
}
