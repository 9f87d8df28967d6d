// Several skins on shares that drop out.

import skins { FrameReport, Layout, Pool, Skin, Storage, Tile }

const tile_size = 4

// `skin` is the skin's position in the pool.
data Key { skin: Int, column: Int, level: Int = 0 }
data Unreadable { key: Key }

port Shares {
  // Returns false if it fails.
  read(key: Key) -> Bool
}

shared type FakeShares {
  dead_skins: List<Int> = [],
  bad_tiles: List<Key> = [],
  tried: List<Key> = [],
}

FakeShares is Shares {
  fn read(edit self, key: Key) -> Bool {
    @tried.push(key)
    not @dead_skins.has(key.skin) and not @bad_tiles.has(key)
  }
}

with Shares = FakeShares {}

// One row of tiles. The coarsest can always be read.
type Strip { skin: Int, shape: Layout }

Strip is Storage {
  fn layout(self) -> Layout { @shape }

  fn read_tile(edit self, tile: Tile, edit texels: [u8]) fails Unreadable {
    texels.fill(0)
    key = Key { skin: @skin, column: tile.column, level: tile.level }
    if tile.level < @shape.coarsest and not Shares.read(key) { fail Unreadable { key } }
  }
}

type Preview { pool: Pool<Strip>, handles: List<Skin> }

fn Preview.new(skin_count: Int, width: Int, slots: Int = 200) -> Preview {
  var pool = Pool<Strip>.new(slots, tile_size), handles = List<Skin>()
  for skin in 0..skin_count {
    handles.push(pool.add(Strip { skin, shape: Layout(width, tile_size, tile_size) }))
  }

  Preview { pool, handles }
}

fn Preview.look(edit self, key: Key, times: Int = 1) {
  handle = @handles[key.skin]
  u = (F64(key.column) + 0.5) / F64(@pool.layout(handle).grid(key.level).columns)
  for _ in 0..times { _ = @pool.sample(handle, u, 0.5, key.level) }
}

fn Preview.is_loaded(self, key: Key) -> Bool {
  @pool.is_loaded(@handles[key.skin], Tile { level: key.level, column: key.column, row: 0 })
}

type Ending = reported(FrameReport) | failed_at(Key)
data Outcome { tried: List<Key>, ending: Ending }

fn Preview.end_frame(edit self, budget: Size) -> Outcome {
  Shares.tried.clear()
  ending = Ending.reported(@pool.end_frame(budget)) catch failure { Ending.failed_at(failure.key) }
  Outcome { tried: copy Shares.tried, ending }
}

// Finest tiles of the first, second and third skin.
fn a(column: Int) -> Key { Key { skin: 0, column } }
fn b(column: Int) -> Key { Key { skin: 1, column } }
fn c(column: Int) -> Key { Key { skin: 2, column } }

test "a dead skin costs a healthy one a single read, even while the camera pans" {
  var preview = Preview(skin_count: 2, width: 8192)
  Shares.dead_skins = [0]
  for frame in 0..20 {
    healthy = List.filled_by(7, k => b(frame * 7 + k))
    for column in frame..frame + 64 { preview.look(a(column), times: 10) }
    for key in healthy { preview.look(key) }
    expect preview.end_frame(budget: 8)
      == Outcome { tried: [a(frame)] + healthy, ending: :failed_at(a(frame)) }
    expect healthy.all(key => preview.is_loaded(key))
  }
}

test "each dead skin is read once, and the first failure is passed on" {
  var preview = Preview(skin_count: 3, width: 64)
  Shares.dead_skins = [0, 1]
  view = [(b(0), 9), (a(0), 5), (a(1), 4), (c(0), 3), (c(1), 2), (c(2), 1)]
  for (key, times) in view { preview.look(key, times) }
  expect preview.end_frame(budget: 4)
    == Outcome { tried: [b(0), a(0), c(0), c(1)], ending: :failed_at(b(0)) }
  for (key, _) in view { expect preview.is_loaded(key) == [c(0), c(1)].has(key) }
}

test "the slot that a failed tile would have had goes to the next, if there's budget left" {
  var preview = Preview(skin_count: 2, width: 64, slots: 3)
  Shares.dead_skins = [0]
  preview.look(a(0), times: 9)
  preview.look(b(0))
  budget = each(1, 2)
  expect preview.end_frame(budget).ending == :failed_at(a(0))
  expect preview.is_loaded(b(0)) == (budget == 2) and not preview.is_loaded(a(0))
}
