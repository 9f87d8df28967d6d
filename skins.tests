import random

const red = Color { r: 255, g: 0, b: 0 }
const blue = Color { r: 0, g: 0, b: 255 }

// Levels 0 to 2 of this have 16, 4 and 1 tiles.
fn flat(color: Color) -> SimulatedStorage {
  SimulatedStorage.paint(Layout(16, 16, 4), (_, _) => color)
}

fn new_pool(slots: SlotCount) -> Pool<SimulatedStorage> { Pool.new(slots, tile_size: 4) }

test "a new skin is sampled from its coarsest tile, which is all that's read" {
  var pool = new_pool(4)
  first = pool.add(flat(red))
  second = pool.add(flat(blue))
  expect pool.sample(first, 0.3, 0.9) == Sample { color: red, level: 2 }
  expect pool.sample(second, 0.3, 0.9) == Sample { color: blue, level: 2 }
  expect pool.storage(first).reads == 1
  expect pool.is_loaded(first, Tile { level: 2, column: 0, row: 0 })
  expect not pool.is_loaded(first, Tile { level: 1, column: 0, row: 0 })
  expect not pool.is_loaded(first, Tile { level: 3, column: 0, row: 0 })
}

test "a skin is refused if there's no slot for it, or its tiles don't fit one" {
  var pool = new_pool(1)
  expect pool.add(
    SimulatedStorage.paint(Layout(16, 16, 8), (_, _) => blue)
  ) fails AddError.other_tile_size
  skin = pool.add(flat(red))
  expect pool.add(flat(blue)) fails AddError.pool_full
  expect pool.sample(skin, 0.5, 0.5).color == red
}

test "a position beyond the skin gets its edge" {
  var pool = new_pool(1)
  skin =
    pool.add(SimulatedStorage.paint(Layout(2, 1, 4), (x, _) => if x == 0 { red } else { blue }))
  v = each(-1.0, 0.0, 1.0, F64.infinity(), 0.0 / 0.0)
  for u in [0.0, -0.1, -F64.infinity(), 0.0 / 0.0] { expect pool.sample(skin, u, v).color == red }
  for u in [1.0, 1.1, 1e300, F64.infinity()] { expect pool.sample(skin, u, v).color == blue }
}

test "a coarser texel rounds a half to even, and an odd last column pairs with itself" {
  reds = [u8(1), 2, 2, 3, 9]
  layout = Layout(5, 1, 4)
  var painted = SimulatedStorage.paint(layout, (x, _) => Color { r: reds[x], g: 0, b: 0 })
  var texels = List.filled(layout.tile_bytes(), u8(0))
  painted.read_tile(Tile { level: 1, column: 0, row: 0 }, edit texels)

  // The tile's own texels come after the six of its top border, and one of its left.
  expect [7, 8, 9].map(at => texels[at * texel_bytes]) == [2, 2, 9]
}

test "any position and level has an answer" (u: F64, v: F64, level: Int) {
  var pool = new_pool(1)
  skin = pool.add(flat(red))
  expect pool.sample(skin, u, v, level) == Sample { color: red, level: 2 }
}

// Samples the middle of one of the top row of a flat skin's finest tiles, and returns the level.
fn Pool.look(edit self, skin: Skin, column: Int, times: Int = 1) -> Level {
  u = (F64(column) + 0.5) / 4.0
  for _ in 1..times { _ = @sample(skin, u, 0.1) }
  @sample(skin, u, 0.1).level
}

fn Pool.loaded_columns(self, skin: Skin) -> List<Int> {
  [0, 1, 2, 3].filter(column => @is_loaded(skin, Tile { level: 0, column, row: 0 }))
}

test "a sample falls back to coarser detail until its tile arrives" {
  var pool = new_pool(4)
  skin = pool.add(flat(red))
  expect pool.sample(skin, 0.1, 0.1, level: 1).level == 2
  expect pool.end_frame(budget: 9) == FrameReport { missing: 1, loaded: 1 }
  expect pool.look(skin, 0) == 1
  expect pool.end_frame(budget: 9) == FrameReport { missing: 1, loaded: 1 }
  expect pool.look(skin, 0) == 0
  expect pool.end_frame(budget: 9) == FrameReport { missing: 0, loaded: 0 }

  // A sample never gets more detail than it asked for.
  expect pool.sample(skin, 0.1, 0.1, level: 1).level == 1
}

test "the budget goes to the most missed tiles" {
  var pool = new_pool(8)
  skin = pool.add(flat(red))
  for column, times in [2, 4, 1, 3] { _ = pool.look(skin, column, times) }
  budget = each(0..=5)
  expect pool.end_frame(budget) == FrameReport { missing: 4, loaded: min(budget, 4) }
  expect pool.loaded_columns(skin) == [1, 3, 0, 2].first_items(budget).sorted()
  expect pool.storage(skin).reads == 1 + min(budget, 4)

  // What didn't fit is forgotten, unless it's sampled again.
  expect pool.end_frame(budget: 9) == FrameReport { missing: 0, loaded: 0 }
}

test "a tie goes to the coarser tile" {
  var pool = new_pool(8)
  skin = pool.add(flat(red))
  for level in [0, 1] { _ = pool.sample(skin, 0.1, 0.1, level) }
  _ = pool.end_frame(budget: 1)
  expect pool.look(skin, 0) == 1
}

test "the tile that has been idle longest makes room" {
  var pool = new_pool(3)
  skin = pool.add(flat(red))
  for column in [0, 1, 0, 2] {
    _ = pool.look(skin, column)
    _ = pool.end_frame(budget: 1)
  }

  expect pool.loaded_columns(skin) == [0, 2]
  expect pool.look(skin, 1) == 2
}

test "a view that needs more than the pool keeps its most sampled tiles, and stops loading" {
  var pool = new_pool(3), loads = List<Int>()
  skin = pool.add(flat(red))
  for view in [[3, 3, 1, 1], [3, 3, 3, 3], [2, 3, 4, 3], [2, 3, 4, 3]] {
    for column, times in view { _ = pool.look(skin, column, times) }
    loads.push(pool.end_frame(budget: 9).loaded)
  }

  expect loads == [2, 0, 1, 0] and pool.loaded_columns(skin) == [1, 2]
}

test "a view that fits in the pool gets sharp, even if coarser tiles are standing in for it" {
  var pool = new_pool(3), loads = List<Int>()
  skin = pool.add(flat(red))
  for u in [0.4, 0.6] { _ = pool.sample(skin, u, 0.1, level: 1) }
  _ = pool.end_frame(budget: 2)

  // The camera moves in. Each coarser tile is sampled just as often as the one under it is missed.
  for _ in 0..3 {
    for column in [1, 2] { _ = pool.look(skin, column, times: 5) }
    loads.push(pool.end_frame(budget: 1).loaded)
  }

  expect loads == [1, 1, 0] and pool.loaded_columns(skin) == [1, 2]
}

test "a coarsest tile stays, however long it's idle and however much else is wanted" {
  var pool = new_pool(each(2, 3))
  idle = pool.add(flat(blue))
  busy = pool.add(flat(red))
  for frame in 0..20 {
    _ = pool.look(busy, frame % 4, times: 100)
    _ = pool.end_frame(budget: 9)
  }

  expect pool.sample(idle, 0.5, 0.5) == Sample { color: blue, level: 2 }
  expect pool.storage(idle).reads == 1
}

test "a skin that's added to a busy pool takes a finer tile's slot" {
  var pool = new_pool(2)
  first = pool.add(flat(red))
  _ = pool.look(first, 0)
  _ = pool.end_frame(budget: 1)
  second = pool.add(flat(blue))
  expect pool.sample(first, 0.1, 0.1) == Sample { color: red, level: 2 }
  expect pool.sample(second, 0.1, 0.1) == Sample { color: blue, level: 2 }
}

test "a skin that's added between frames takes the slot of the least sampled tile" {
  var pool = new_pool(4)
  skin = pool.add(flat(red))

  // After one frame the tiles have just arrived, and after two they've been sampled.
  for _ in 0..each(1, 2) {
    for column, times in [9, 1, 5] { _ = pool.look(skin, column, times) }
    _ = pool.end_frame(budget: 3)
  }

  _ = pool.add(flat(blue))
  expect pool.loaded_columns(skin) == [0, 2]
}

test "a tile's edges and corners take nothing from the slots beside it" {
  var pool = new_pool(34)
  skins = [(pool.add(flat(red)), red), (pool.add(flat(blue)), blue)]

  // Loading one tile at a time makes the skins alternate in the pool.
  for tile in 0..16 {
    for (skin, _) in skins {
      _ = pool.sample(skin, F64(tile % 4) / 4.0, F64(tile / 4) / 4.0)
      _ = pool.end_frame(budget: 1)
    }
  }

  edges = [0.0, 0.2499, 0.25, 0.4999, 0.5, 0.7499, 0.75, 1.0]
  for (skin, color) in skins {
    for u in edges {
      for v in edges { expect pool.sample(skin, u, v) == Sample { color, level: 0 } }
    }
  }
}

data Unreadable { tile: Tile }

// Storage that scribbles on the buffer and then fails, the first few times that one tile is read.
type Damaged { intact: SimulatedStorage, bad_tile: Tile, failures_left: Int }

Damaged is Storage {
  fn layout(self) -> Layout { @intact.layout() }

  fn read_tile(edit self, tile: Tile, edit texels: [u8]) fails Unreadable {
    if tile == @bad_tile and @failures_left > 0 {
      @failures_left -= 1
      texels.fill(77)
      fail Unreadable { tile }
    }

    @intact.read_tile(tile, edit texels)
  }
}

const corner_tile = Tile { level: 0, column: 0, row: 0 }

fn damaged(failures: Int, bad_tile: Tile = corner_tile) -> Damaged {
  Damaged { intact: flat(red), bad_tile, failures_left: failures }
}

test "a read that fails evicts nothing and spoils nothing, and is tried again" {
  var pool = Pool<Damaged>.new(2, tile_size: 4)
  skin = pool.add(damaged(failures: 1))
  _ = pool.look(skin, 1)
  _ = pool.end_frame(budget: 1)
  _ = pool.look(skin, 0)
  expect pool.end_frame(budget: 1) fails Unreadable { tile: corner_tile }
  expect pool.sample(skin, 0.4, 0.1) == Sample { color: red, level: 0 }
  expect pool.sample(skin, 0.1, 0.1) == Sample { color: red, level: 2 }

  // It's retried even behind a tile that isn't worth the slot.
  _ = (pool.look(skin, 0), pool.look(skin, 2))
  expect pool.end_frame(budget: 1) == FrameReport { missing: 2, loaded: 1 }
  expect pool.sample(skin, 0.1, 0.1) == Sample { color: red, level: 0 }
  expect pool.sources[0].failures(pool.layout(skin).index_of(corner_tile)) == 0
}

test "a tile that can never be read doesn't keep the others from loading" {
  var pool = Pool<Damaged>.new(8, tile_size: 4), outcomes = List<Int>()
  skin = pool.add(damaged(failures: 1000))
  for _ in 0..5 {
    for column, times in [9, 1, 1, 1] { _ = pool.look(skin, column, times) }
    outcomes.push(pool.end_frame(budget: 1).loaded catch _ { -1 })
  }

  expect outcomes == [-1, 1, 1, 1, -1] and pool.loaded_columns(skin) == [1, 2, 3]
}

test "a skin whose coarsest tile can't be read leaves the pool as it was" {
  var pool = Pool<Damaged>.new(2, tile_size: 4)
  skin = pool.add(damaged(failures: 0))
  _ = pool.look(skin, 0)
  _ = pool.end_frame(budget: 1)
  expect pool.add(damaged(1, Tile { ..corner_tile, level: 2 })) fails Unreadable { .. }
  expect pool.sample(skin, 0.1, 0.1) == Sample { color: red, level: 0 }
  expect pool.add(damaged(failures: 0)) succeeds
}

// Returns how often each tile was missed or hit and how each slot was used, and then ends the
// frame.
fn Pool.counts(edit self) -> (List<cache.Miss>, List<occupancy.Hits>, List<(Int, Bool)>) {
  hits = @cache.hits()
  uses = @cache.victims().map(victim => (Int(victim.uses), victim.is_asked_for))
  misses = @cache.end_frame().sorted_by(miss => (miss.skin, miss.index))
  (misses, hits, uses)
}

test "a run counts just the misses, hits and uses that its single samples do" (seed: u8) {
  var pool = new_pool(4), rng = random.new(seed)
  skin = pool.add(flat(red))
  _ = (pool.look(skin, 0), pool.look(skin, 2), pool.sample(skin, 0.1, 0.9, level: 1))
  _ = pool.end_frame(budget: 3)

  // A walk with short steps stays in a tile for a while, and one with long steps is scattered.
  size = rng.below(600)
  step = each(0.02, 1.0)
  var us = List<F64>(), vs = List<F64>(), u = rng.float(), v = rng.float()
  for _ in 0..size {
    u = (u + (rng.float() - 0.5) * step).floor_mod(1.0)
    v = (v + (rng.float() - 0.5) * step).floor_mod(1.0)
    us.push(u)
    vs.push(v)
  }

  var rgba = List.filled(size * 4, u8(0)), levels = List.filled(size, u8(0))
  pool.sample_all(skin, us, vs, 0, edit rgba, edit levels)
  counts = pool.counts()
  for k in 0..size { expect pool.sample(skin, us[k], vs[k]).level == levels[k] }
  expect pool.counts() == counts
}

test "samples that came before a skin was added still protect their tile, and still ask for one" {
  var pool = new_pool(3)
  skin = pool.add(flat(red))
  _ = (pool.look(skin, 0), pool.look(skin, 1))
  _ = pool.end_frame(budget: 2)
  _ = (pool.look(skin, 3), pool.look(skin, 1), pool.look(skin, 0, times: 2))
  _ = pool.add(flat(blue))
  expect pool.loaded_columns(skin) == [0]
  expect pool.end_frame(budget: 0).missing == 1
}
