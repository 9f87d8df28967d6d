// A pool whose reads can be watched and made to fail, and whose tiles can be repainted.

import skins { Color, FrameReport, Layout, Pool, Sample, Skin, SlotCount, Storage, Tile }

pub const tile_size = 4
pub const red = Color { r: 255, g: 0, b: 0 }
pub const blue = Color { r: 0, g: 0, b: 255 }

// A skin of one row of tiles, whose levels are 0 to 4.
pub const strip = (64, 4)

// `skin` is the skin's position in the pool.
pub data Key { skin: Int = 0, level: Int, row: Int = 0, column: Int }
pub data Unreadable { key: Key }

// A tile in the first skin's top row.
pub fn tile(level: Int, column: Int) -> Key { Key { level, column } }

pub fn in_second_skin(key: Key) -> Key { Key { ..key, skin: 1 } }

fn Key.tile(self) -> Tile { Tile { level: @level, column: @column, row: @row } }

pub port Drive {
  // Returns false if it fails.
  read(key: Key) -> Bool
  color_of(key: Key) -> Color
}

pub shared type FakeDrive {
  pub dead_skins: List<Int> = [],
  pub bad_tiles: List<Key> = [],

  // Any other tile is red.
  pub repainted: Map<Key, Color> = Map(),
}

pub FakeDrive is Drive {
  fn read(self, key: Key) -> Bool { not @dead_skins.has(key.skin) and not @bad_tiles.has(key) }
  fn color_of(self, key: Key) -> Color { @repainted.get(key) else red }
}

// Each of its tiles is one color. The read that adds it always works, and any other that fails has
// written half of the tile by then.
pub type Flat { skin: Int, shape: Layout, is_added: Bool = false }

pub Flat is Storage {
  fn layout(self) -> Layout { @shape }

  fn read_tile(edit self, tile: Tile, edit texels: [u8]) fails Unreadable {
    key = Key { skin: @skin, level: tile.level, row: tile.row, column: tile.column }
    half = Drive.color_of(key).bytes().repeat(texels.size / 8)
    texels[..half.size].copy_from(half)
    if @is_added and not Drive.read(key) { fail Unreadable { key } }
    texels[half.size..].copy_from(half)
    @is_added = true
  }
}

pub type Preview { pool: Pool<Flat>, handles: List<Skin> = [] }

// Each of `sizes` is a skin's width and height.
pub fn Preview.new(sizes: [(Int, Int)], slots: SlotCount) -> Preview {
  var preview = Preview { pool: Pool.new(slots, tile_size) }
  for (width, height) in sizes { preview.add(width, height) }
  preview
}

pub fn Preview.add(edit self, width: Int, height: Int) {
  @handles.push(@pool.add(Flat { skin: @handles.size, shape: Layout(width, height, tile_size) }))
}

// Takes a sample that asks for each of the tiles, and returns the levels that they came from.
pub fn Preview.draw(edit self, view: [Key]) -> List<Int> {
  view.map(key => Int(@sample(key).level))
}

pub fn Preview.sample(edit self, key: Key) -> Sample {
  (u, v) = @position_in(key)
  @pool.sample(@handles[key.skin], u, v, key.level)
}

// Samples the middle of a tile, just so that the frame asks for it.
pub fn Preview.look(edit self, key: Key, times: Int = 1) {
  handle = @handles[key.skin]
  grid = @pool.layout(handle).grid(key.level)
  u = (F64(key.column) + 0.5) / F64(grid.columns)
  v = (F64(key.row) + 0.5) / F64(grid.rows)
  for _ in 0..times { _ = @pool.sample(handle, u, v, key.level) }
}

// Samples the tiles in one run. They're all of the same skin and level.
pub fn Preview.sample_all(edit self, run: [Key]) -> List<Sample> {
  (us, vs) = (run.map(key => @position_in(key).0), run.map(key => @position_in(key).1))
  var rgba = List.filled(run.size * 4, u8(0)), levels = List.filled(run.size, u8(0))
  @pool.sample_all(@handles[run[0].skin], us, vs, run[0].level, edit rgba, edit levels)
  List.filled_by(run.size, k => {
    color = Color { r: rgba[k * 4], g: rgba[k * 4 + 1], b: rgba[k * 4 + 2], a: rgba[k * 4 + 3] }
    Sample { color, level: levels[k] }
  })
}

// The different colors that samples get along the diagonal of a skin's coarsest level.
pub fn Preview.distant_colors(edit self, skin: Int = 0) -> List<Color> {
  colors = List.filled_by(9, k => {
    @pool.sample(@handles[skin], F64(k) / 8.0, F64(k) / 8.0, level: 99).color
  })

  Set.of(colors).keys()
}

fn Preview.position_in(self, key: Key) -> (F64, F64) {
  layout = @pool.layout(@handles[key.skin])
  span = tile_size << key.level
  u = (F64(key.column * span) + 0.5) / F64(layout.width)
  v = (F64(key.row * span) + 0.5) / F64(layout.height)
  (u, v)
}

pub fn Preview.drop(edit self, key: Key) -> Bool { @pool.drop(@handles[key.skin], key.tile()) }

pub fn Preview.is_loaded(self, key: Key) -> Bool { @pool.is_loaded(@handles[key.skin], key.tile()) }

pub type Ending = reported(FrameReport) | failed_at(Key)
pub data Outcome { tried: List<Key>, ending: Ending }

// A frame that reads just these tiles, and succeeds.
pub fn loads(tiles: [Key], missing: Size) -> Outcome {
  Outcome { tried: tiles, ending: :reported(FrameReport { missing, loaded: tiles.size }) }
}

// A frame whose only read fails.
pub fn fails_at(key: Key) -> Outcome { Outcome { tried: [key], ending: :failed_at(key) } }

pub fn Preview.end_frame(edit self, budget: Size, gradually: Bool = false) -> Outcome {
  before = Drive.read.calls.size
  ending = Ending.reported(@pool.end_frame(budget, gradually)) catch failure {
    Ending.failed_at(failure.key)
  }

  Outcome { tried: Drive.read.calls[before..].map(call => call.args.key), ending }
}
