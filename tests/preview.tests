// A pool whose reads can be watched and made to fail, for the tests of gradual frames.

import skins { FrameReport, Layout, Pool, Skin, SlotCount, Storage, Tile }

pub const tile_size = 4

// `skin` is the skin's position in the pool.
pub data Key { skin: Int = 0, level: Int, row: Int = 0, column: Int }
pub data Unreadable { key: Key }

pub port Drive {
  // Returns false if it fails.
  read(key: Key) -> Bool
}

pub shared type FakeDrive { pub dead_skins: List<Int> = [], pub bad_tiles: List<Key> = [] }

pub FakeDrive is Drive {
  fn read(self, key: Key) -> Bool { not @dead_skins.has(key.skin) and not @bad_tiles.has(key) }
}

// Its coarsest tile can always be read.
pub type Blank { skin: Int, shape: Layout }

pub Blank is Storage {
  fn layout(self) -> Layout { @shape }

  fn read_tile(edit self, tile: Tile, edit _texels: [u8]) fails Unreadable {
    key = Key { skin: @skin, level: tile.level, row: tile.row, column: tile.column }
    if tile.level < @shape.coarsest and not Drive.read(key) { fail Unreadable { key } }
  }
}

pub type Preview { pool: Pool<Blank>, handles: List<Skin> = [] }

// Each of `sizes` is a skin's width and height.
pub fn Preview.new(sizes: [(Int, Int)], slots: SlotCount) -> Preview {
  var preview = Preview { pool: Pool.new(slots, tile_size) }
  for (width, height) in sizes { preview.add(width, height) }
  preview
}

pub fn Preview.add(edit self, width: Int, height: Int) {
  @handles.push(@pool.add(Blank { skin: @handles.size, shape: Layout(width, height, tile_size) }))
}

// Takes a sample that asks for each of the tiles, and returns the levels that they came from.
pub fn Preview.draw(edit self, view: [Key]) -> List<Int> {
  view.map(key => {
    skin = @handles[key.skin]
    span = tile_size << key.level
    u = (F64(key.column * span) + 0.5) / F64(@pool.layout(skin).width)
    v = (F64(key.row * span) + 0.5) / F64(@pool.layout(skin).height)
    Int(@pool.sample(skin, u, v, key.level).level)
  })
}

pub fn Preview.is_loaded(self, key: Key) -> Bool {
  @pool.is_loaded(@handles[key.skin], Tile { level: key.level, column: key.column, row: key.row })
}

pub type Ending = reported(FrameReport) | failed_at(Key)
pub data Outcome { tried: List<Key>, ending: Ending }

pub fn Preview.end_frame(edit self, budget: Size, gradually: Bool = true) -> Outcome {
  before = Drive.read.calls.size
  ending = Ending.reported(@pool.end_frame(budget, gradually)) catch failure {
    Ending.failed_at(failure.key)
  }

  Outcome { tried: Drive.read.calls[before..].map(call => call.args.key), ending }
}
