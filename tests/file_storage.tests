// A user's own storage, which keeps a skin's tiles in a file.

import io
import skins { Color, Layout, Pool, Sample, Skin, Storage, Tile }
import system { FakeDisk }

with Fs, Disk, FileInfo, FileControl = FakeDisk.new()

data CutShort {}

type TileFile { shape: Layout, file: io.File }

TileFile is Storage {
  fn layout(self) -> Layout { @shape }

  fn read_tile(edit self, tile: Tile, edit texels: [u8]) fails io.Error | CutShort {
    size = @file.read_at(@shape.index_of(tile) * texels.size, edit texels)
    if size < texels.size { fail CutShort {} }
  }
}

test "a skin can be cut into a file, and loaded from it" {
  layout = Layout(40, 20, 8)
  file = io.open_to_write("newt.tiles")
  skins.cut(
    layout,
    (y, edit row) => row.fill(u8(y)),
    (tile, texels) => { file.write_at(layout.index_of(tile) * texels.size, texels) },
  )

  file.close()

  var pool = Pool<TileFile>.new(slots: 2, tile_size: 8)
  newt = pool.add(TileFile { shape: layout, file: io.open("newt.tiles") })
  expect pool.sample(newt, 0.5, 0.625).level == 3
  _ = pool.end_frame(budget: 1)
  expect pool.sample(newt, 0.5, 0.625)
    == Sample { color: Color { r: 12, g: 12, b: 12, a: 12 }, level: 0 }
}

data BadRow {}

test "a file whose cutting stopped halfway is accepted, and its coarsest tile is all zeros" {
  layout = Layout(1024, 1024)
  file = io.open_to_write("newt.tiles")
  expect skins.cut(
    layout,
    (y, edit row) => if y == 600 { fail BadRow {} } else { row.fill(200) },
    (tile, texels) => { file.write_at(layout.index_of(tile) * texels.size, texels) },
  ) fails BadRow {}

  var pool = Pool<TileFile>.new(slots: 2)
  newt = pool.add(TileFile { shape: layout, file: io.open("newt.tiles") })
  expect pool.sample(newt, 0.1, 0.1).color == Color { r: 0, g: 0, b: 0, a: 0 }
}

// The next two functions are README.md's, which test/importer.sh checks.

// Cuts the repainted image again, and rewrites each tile that has changed. `drop` is told of it
// first, so that none is missed if a write fails.
fn rewrite(file: io.File, layout: Layout, read_row: fn(Int, edit [u8]), drop: fn(Tile)) {
  skins.cut(layout, read_row, (tile, texels) => {
    at = layout.index_of(tile) * texels.size
    if file.read_exact(at, texels.size) != texels {
      drop(tile)
      file.write_at(at, texels)
    }
  })
}

// This is for when you can't tell which tiles have changed.
fn drop_all<S: Storage>(edit pool: Pool<S>, skin: Skin) {
  for index in 0..pool.layout(skin).tile_count {
    _ = pool.drop(skin, pool.layout(skin).tile_at(index))
  }
}

// Samples each texel's corner at a level, which takes in the tiles' borders too.
fn draw(edit pool: Pool<TileFile>, skin: Skin, level: Int) -> List<Sample> {
  List.filled_by(40 * 20, k => pool.sample(skin, F64(k % 40) / 40.0, F64(k / 40) / 20.0, level))
}

data Dab { x: u8, y: u8, paint: u8 }

fn paint_dabs(dabs: [Dab], y: Int, edit row: [u8]) {
  row.fill(0)
  for dab in dabs {
    if Int(dab.y) % 20 == y { row.chunk(Int(dab.x) % 40, 4).fill(dab.paint) }
  }
}

fn loaded_in_full(layout: Layout) -> (Pool<TileFile>, Skin) {
  var pool = Pool<TileFile>.new(slots: layout.tile_count, tile_size: 8)
  skin = pool.add(TileFile { shape: layout, file: io.open("newt.tiles") })
  for level in 0..layout.coarsest { _ = draw(edit pool, skin, level) }
  _ = pool.end_frame(budget: layout.tile_count)
  (pool, skin)
}

test "a repainted skin then looks as it does in a new pool, and only its changed tiles are read" {
  layout = Layout(40, 20, 8)
  file = io.open_to_write("newt.tiles")
  file.resize(layout.tile_count * layout.tile_bytes())
  var (pool, newt) = loaded_in_full(layout)

  // The dab is the last texel of the first tile's top row, so it's in the next tile's border too.
  dab = Dab { x: 7, y: 0, paint: 255 }
  rewrite(
    file,
    layout,
    (y, edit row) => paint_dabs([dab], y, edit row),
    tile => { _ = pool.drop(newt, tile) },
  )

  for level in 0..layout.coarsest { _ = draw(edit pool, newt, level) }
  expect pool.end_frame(budget: 99).loaded == 5

  var (new_pool, new_newt) = loaded_in_full(layout)
  for level in 0..=layout.coarsest {
    expect draw(edit pool, newt, level) == draw(edit new_pool, new_newt, level)
  }
}

// Two skins in one pool and a third in another, which all read the same file.
type Studio { stage: Pool<TileFile>, closeup: Pool<TileFile>, tiger: Skin, cub: Skin, double: Skin }

fn Studio.new(layout: Layout) -> Studio {
  var stage = Pool<TileFile>.new(slots: 64, layout.tile_size)
  var closeup = Pool<TileFile>.new(slots: 64, layout.tile_size)
  tiger = stage.add(TileFile { shape: layout, file: io.open("newt.tiles") })
  cub = stage.add(TileFile { shape: layout, file: io.open("newt.tiles") })
  double = closeup.add(TileFile { shape: layout, file: io.open("newt.tiles") })
  Studio { stage, closeup, tiger, cub, double }
}

// This is how README.md says to repaint the file.
fn Studio.repaint(edit self, file: io.File, read_row: fn(Int, edit [u8])) {
  layout = copy @stage.layout(@tiger)
  rewrite(file, layout, read_row, tile => {
    for skin in [@tiger, @cub] { _ = @stage.drop(skin, tile) }
    _ = @closeup.drop(@double, tile)
  })
}

// This is how it says to catch up with a file that another program has rewritten.
fn Studio.catch_up(edit self) {
  for skin in [@tiger, @cub] { drop_all(edit @stage, skin) }
  drop_all(edit @closeup, @double)
}

fn Studio.middles(edit self, level: Int) -> List<Sample> {
  [
    @stage.sample(@tiger, 0.5, 0.5, level),
    @stage.sample(@cub, 0.5, 0.5, level),
    @closeup.sample(@double, 0.5, 0.5, level),
  ]
}

// Returns how many tiles each pool loaded.
fn Studio.end_frames(edit self, budget: Size) -> (Int, Int) {
  (@stage.end_frame(budget).loaded, @closeup.end_frame(budget).loaded)
}

// Writes the whole file in place, as a painting tool would.
fn save(file: io.File, layout: Layout, read_row: fn(Int, edit [u8])) {
  skins.cut(layout, read_row, (tile, texels) => {
    file.write_at(layout.index_of(tile) * texels.size, texels)
  })
}

fn fill_with_red(edit row: [u8], red: u8) {
  for at in 0..row.size by 4 { row.store_le32(at, Color { r: red, g: 0, b: 0 }.word()) }
}

test "every skin that reads a file gets its new paint, whoever rewrote it" {
  layout = Layout(1024, 1024)
  file = io.open_to_write("newt.tiles")
  save(file, layout, (_, edit row) => fill_with_red(edit row, 10))
  var studio = Studio(layout)
  _ = studio.middles(level: 0)
  expect studio.end_frames(budget: 8) == (2, 1)

  if each(false, true) {
    save(file, layout, (_, edit row) => fill_with_red(edit row, 200))
    studio.catch_up()
  } else {
    studio.repaint(file, (_, edit row) => fill_with_red(edit row, 200))
  }

  for level in [0, 3] { _ = studio.middles(level) }
  expect studio.end_frames(budget: 8) == (4, 2)
  for level in [0, 3] {
    expect studio.middles(level) == [Sample { color: Color { r: 200, g: 0, b: 0 }, level }; 3]
  }
}

fn Studio.pictures(edit self) -> List<Sample> {
  var samples = List<Sample>()
  for level in 0..=@stage.layout(@tiger).coarsest {
    for skin in [@tiger, @cub] { samples.append(draw(edit @stage, skin, level)) }
    samples.append(draw(edit @closeup, @double, level))
  }

  samples
}

// Draws every skin at every level, once all its tiles have arrived. It also returns the reads.
fn Studio.settle(edit self) -> (List<Sample>, (Int, Int)) {
  _ = @pictures()
  reads = @end_frames(budget: 99)
  (@pictures(), reads)
}

test "after any repainting, each skin looks as in a new pool, and reads no more than it has to" (
  dabs: [Dab; 4],
  is_rewritten_by_another: Bool,
) {
  set_time_limit(120s)
  layout = Layout(40, 20, 8)
  file = io.open_to_write("newt.tiles")
  save(file, layout, (y, edit row) => paint_dabs(dabs[..2], y, edit row))
  before = io.read("newt.tiles").chunks(layout.tile_bytes()).map(tile => copy tile)
  var studio = Studio(layout)
  _ = studio.settle()

  if is_rewritten_by_another {
    save(file, layout, (y, edit row) => paint_dabs(dabs[1..], y, edit row))
    studio.catch_up()
  } else {
    studio.repaint(file, (y, edit row) => paint_dabs(dabs[1..], y, edit row))
  }

  (pictures, reads) = studio.settle()
  save(file, layout, (y, edit row) => paint_dabs(dabs[1..], y, edit row))
  var new_studio = Studio(layout)
  expect pictures == new_studio.settle().0

  var to_read = 0
  for at, tile in io.read("newt.tiles").chunks(layout.tile_bytes()) {
    if is_rewritten_by_another or tile != before[at] { to_read += 1 }
  }

  expect reads == (2 * to_read, to_read)
}
