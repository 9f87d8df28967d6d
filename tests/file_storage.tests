// A user's own storage, which keeps a skin's tiles in a file.

import io
import skins { Color, Layout, Pool, Sample, Skin, Storage, Tile }
import system { FakeDisk }

with Fs, Disk, FileInfo, FileControl = FakeDisk.new()

data CutShort {}

type TileFile { shape: Layout, file: io.File }

TileFile is Storage {
  fn layout(self) -> Layout { @shape }

  fn read_tile(edit self, tile: Tile, edit texels: [u8]) fails io.Error | CutShort {
    size = @file.read_at(@shape.index_of(tile) * texels.size, edit texels)
    if size < texels.size { fail CutShort {} }
  }
}

test "a skin can be cut into a file, and loaded from it" {
  layout = Layout(40, 20, 8)
  file = io.open_to_write("newt.tiles")
  skins.cut(
    layout,
    (y, edit row) => row.fill(u8(y)),
    (tile, texels) => { file.write_at(layout.index_of(tile) * texels.size, texels) },
  )

  file.close()

  var pool = Pool<TileFile>.new(slots: 2, tile_size: 8)
  newt = pool.add(TileFile { shape: layout, file: io.open("newt.tiles") })
  expect pool.sample(newt, 0.5, 0.625).level == 3
  _ = pool.end_frame(budget: 1)
  expect pool.sample(newt, 0.5, 0.625)
    == Sample { color: Color { r: 12, g: 12, b: 12, a: 12 }, level: 0 }
}

// This is README.md's example.
fn repaint<S: Storage>(
  edit pool: Pool<S>,
  skin: Skin,
  file: io.File,
  read_row: fn(Int, edit [u8]),
) {
  layout = copy pool.layout(skin)
  skins.cut(layout, read_row, (tile, texels) => {
    at = layout.index_of(tile) * texels.size
    if file.read_exact(at, texels.size) != texels {
      file.write_at(at, texels)
      _ = pool.drop(skin, tile)
    }
  })
}

// Samples each texel's corner at a level, which takes in the tiles' borders too.
fn draw(edit pool: Pool<TileFile>, skin: Skin, level: Int) -> List<Sample> {
  List.filled_by(40 * 20, k => pool.sample(skin, F64(k % 40) / 40.0, F64(k / 40) / 20.0, level))
}

fn loaded_in_full(layout: Layout) -> (Pool<TileFile>, Skin) {
  var pool = Pool<TileFile>.new(slots: layout.tile_count, tile_size: 8)
  skin = pool.add(TileFile { shape: layout, file: io.open("newt.tiles") })
  for level in 0..layout.coarsest { _ = draw(edit pool, skin, level) }
  _ = pool.end_frame(budget: layout.tile_count)
  (pool, skin)
}

test "a repainted skin then looks as it does in a new pool, and only its changed tiles are read" {
  layout = Layout(40, 20, 8)
  file = io.open_to_write("newt.tiles")
  file.resize(layout.tile_count * layout.tile_bytes())
  var (pool, newt) = loaded_in_full(layout)

  // The dab is the last texel of the first tile's top row, so it's in the next tile's border too.
  repaint(edit pool, newt, file, (y, edit row) => {
    row.fill(0)
    if y == 0 { row[7 * 4..8 * 4].fill(255) }
  })

  for level in 0..layout.coarsest { _ = draw(edit pool, newt, level) }
  expect pool.end_frame(budget: 99).loaded == 5

  var (new_pool, new_newt) = loaded_in_full(layout)
  for level in 0..=layout.coarsest {
    expect draw(edit pool, newt, level) == draw(edit new_pool, new_newt, level)
  }
}
