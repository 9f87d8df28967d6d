// Drives a pool through its public calls, and judges each answer by the spec's rules. The model
// knows only whole images and a set of loaded tiles.

import random
import skins { Layout, Pool, SimulatedStorage, Skin, Tile }
import /src/plain

const tile_size = 2

// Odd, even and thin skins, and one that's only a coarsest tile.
const shapes = [(11, 7), (8, 8), (1, 9), (2, 2)]

data Key { skin: Int, tile: Tile }

type World {
  pool: Pool<SimulatedStorage>,
  slots: Int,
  handles: List<Skin> = [],
  images: List<List<plain.Image>> = [],

  // The loaded tiles, apart from the coarsest ones, with the last frame that used each and how many
  // of its samples did. A tile that has just arrived was used by the samples that missed it.
  last_used: Map<Key, (Int, Int)> = Map(),
  frame: Int = 0,

  // This frame's samples.
  asked_for: Set<Key> = Set(),
  misses: Map<Key, Int> = Map(),
  uses: Map<Key, Int> = Map(),
}

// The largest holds every tile of every shape.
type Slots = Int where 1 <= it <= 80

fn World.new(slots: Slots) -> World {
  var world = World { pool: Pool.new(slots, tile_size), slots }
  world.add_skin()
  world
}

fn World.add_skin(edit self) {
  (width, height) = shapes.get(@handles.size) else return
  image = plain.noise(width, height, seed: @handles.size)
  layout = Layout(width, height, tile_size)
  storage = SimulatedStorage.from_rows(layout, (y, edit row) => image.read_row(y, edit row))
  if @handles.size == @slots {
    expect @pool.add(storage) fails :pool_full
    return
  }

  was_full = @free_slots() == 0
  @handles.push(@pool.add(storage))
  @images.push(image.levels(tile_size))
  expect @forget_evicted().size == Int(was_full)
}

fn World.free_slots(self) -> Int { @slots - @handles.size - @last_used.size }

fn World.sample(edit self, skin: Int, u: F64, v: F64, level: Int) {
  sample = @pool.sample(@handles[skin], u, v, level)
  expect (sample.color.bytes(), sample.level) == @plain_sample(skin, u, v, level)
}

// Takes single samples that are close together, as neighboring pixels are.
fn World.walk(edit self, skin: Int, u: F64, v: F64, level: Int) {
  for k in 0..8 { @sample(skin, u - F64(k) / 41.0, v + F64(k) / 67.0, level) }
}

// Samples along a slanted line, whose points are close enough that many share a tile.
fn World.sample_line(edit self, skin: Int, u: F64, v: F64, level: Int, count: Int) {
  us = List.filled_by(count, k => u + F64(k) / 199.0)
  vs = List.filled_by(count, k => v - F64(k) / 307.0)
  var rgba = List.filled(count * 4, u8(0)), levels = List.filled(count, u8(0))
  @pool.sample_all(@handles[skin], us, vs, level, edit rgba, edit levels)
  for k in 0..count {
    (color, found) = @plain_sample(skin, us[k], vs[k], level)
    expect rgba[k * 4..k * 4 + 4] == color and levels[k] == found
  }
}

// Returns the color and the level that a sample should have, and counts it.
fn World.plain_sample(edit self, skin: Int, u: F64, v: F64, level: Int) -> (plain.Texel, Int) {
  coarsest = @images[skin].size - 1
  wanted = level.clamp(0, coarsest)
  x = inside(u, @images[skin][0].width)
  y = inside(v, @images[skin][0].height)
  var found = wanted
  while found < coarsest and not @last_used.has(covering(skin, found, x, y)) { found += 1 }

  @asked_for.add(covering(skin, wanted, x, y))
  @uses.increment(covering(skin, found, x, y))
  if found != wanted { @misses.increment(covering(skin, wanted, x, y)) }
  scale = F64(2.pow(found))
  (@images[skin][found].bilinear(x / scale, y / scale), found)
}

fn inside(fraction: F64, side: Int) -> F64 {
  (fraction * F64(side)).clamp(0.0, F64(side) - 1.0 / 256.0)
}

fn covering(skin: Int, level: Int, x: F64, y: F64) -> Key {
  span = tile_size * 2.pow(level)
  Key { skin, tile: Tile { level, column: plain.whole(x) / span, row: plain.whole(y) / span } }
}

fn World.end_frame(edit self, budget: Int) {
  reads_before = @reads()
  free_before = @free_slots()
  view_size = @misses.size + @last_used.count((key, _) => @asked_for.has(key))
  view_fits = view_size <= @slots - @handles.size
  report = @pool.end_frame(budget)
  arrived = @misses.keys().filter(key => @is_loaded(key))
  passed_over = @misses.keys().filter(key => not @is_loaded(key))
  evicted = @forget_evicted(spares_the_view: view_fits)

  expect @reads() - reads_before == arrived.size and arrived.size <= budget
  expect report.missing == @misses.size and report.loaded == arrived.size
  expect evicted.size == max(arrived.size - free_before, 0)
  for key in arrived {
    expect passed_over.all(other => @missed(other) <= @missed(key))
    expect view_fits or evicted.all(other => @used(other) < @missed(key))
  }

  // A view that fits gets sharper as fast as the budget allows, and loses nothing that it has.
  if view_fits {
    expect arrived.size == min(budget, @misses.size) and not evicted.any(key => @asked_for.has(key))
  }

  // Budget is only left over if no missing tile was worth a slot.
  if arrived.size < budget and not passed_over.is_empty() {
    expect arrived.size >= free_before
    for kept, _ in @last_used { expect passed_over.all(key => @missed(key) <= @used(kept)) }
  }

  for key in @last_used.keys().filter(key => @used(key) > 0) {
    @last_used[key] = (@frame, @used(key))
  }

  for key in arrived { @last_used[key] = (@frame, @missed(key)) }
  @asked_for.clear()
  @misses.clear()
  @uses.clear()
  @frame += 1
}

// Returns the tiles that have left the pool, which have to be the least used of those that could.
fn World.forget_evicted(edit self, spares_the_view: Bool = false) -> List<Key> {
  evicted = @last_used.keys().filter(key => not @is_loaded(key))
  kept = @last_used.keys()
    .filter(key => @is_loaded(key) and not (spares_the_view and @asked_for.has(key)))
  for key in evicted { expect kept.all(other => @worth(key) <= @worth(other)) }
  for key in evicted { _ = @last_used.swap_remove(key) }
  evicted
}

fn World.is_loaded(self, key: Key) -> Bool { @pool.is_loaded(@handles[key.skin], key.tile) }
fn World.reads(self) -> Int { @handles.sum(skin => @pool.storage(skin).reads) }
fn World.missed(self, key: Key) -> Int { @misses.get(key) else 0 }
fn World.used(self, key: Key) -> Int { @uses.get(key) else 0 }

fn World.worth(self, key: Key) -> (Int, (Int, Int)) {
  (@used(key), @last_used.get(key) else panic("the tile was loaded"))
}

type Small = Int where 0 <= it <= 5
data Spot { skin: Small, u: u8, v: u8, level: Small }
type Step = sample(Spot) | walk(Spot) | sample_line(Spot, Small) | end_frame(Small) | add_skin

// Positions and levels reach a little beyond the skin's, on both sides.
fn fraction(n: u8) -> F64 { F64(n) / 211.0 - 0.1 }

fn World.take_step(edit self, step: Step) {
  match step {
    :sample(at) => @sample(at.skin % @handles.size, fraction(at.u), fraction(at.v), at.level - 1)
    :walk(at) => @walk(at.skin % @handles.size, fraction(at.u), fraction(at.v), at.level - 1)
    :sample_line(at, length) => {
      @sample_line(
        at.skin % @handles.size,
        fraction(at.u),
        fraction(at.v),
        at.level - 1,
        length * 8,
      )
    }
    :end_frame(budget) => @end_frame(budget)
    :add_skin => @add_skin()
  }
}

test "a pool keeps the rules through any steps" (extra_slots: Small, steps: List<Step>) {
  var world = World(1 + extra_slots)
  for step in steps { world.take_step(step) }
}

test "and through a long run, from a starved pool to one that holds everything" {
  set_time_limit(120s)
  slots = each(3, 6, 12, 30, 80)
  var world = World(slots), rng = random.new(slots)
  for frame in 0..120 {
    for _ in 0..rng.below(30) {
      at = Spot {
        skin: rng.below(6),
        u: u8(rng.below(256)),
        v: u8(rng.below(256)),
        level: rng.below(6),
      }

      world.take_step(if rng.below(10) == 0 { :sample_line(at, rng.below(6)) } else { :sample(at) })
      if at.u % 8 == 0 { world.take_step(:walk(at)) }
    }

    if frame % 20 == 10 { world.take_step(:add_skin) }
    world.take_step(:end_frame(rng.below(6)))
  }
}

// The lengths are around those of one block, and of one and two whole batches.
test "and for a line of any length, whose samples are each counted once" {
  var world = World(6)
  count = each(15, 16, 17, 511, 512, 513, 528, 1030)
  for budget in [2, 2, 0] {
    world.sample_line(0, -0.1, 1.1, 0, count)
    world.end_frame(budget)
  }
}

test "a view that doesn't change stops loading, even in a pool that's too small" (seed: u8) {
  set_time_limit(120s)
  var world = World(each(2, 5, 9)), reads = List<Int>()
  for _ in 0..25 {
    var rng = random.new(seed)
    for _ in 0..20 { world.sample(0, rng.float(), rng.float(), rng.below(3)) }
    world.end_frame(budget: 2)
    reads.push(world.reads())
  }

  // Each load gives more of the 20 samples their own tile, so there can't be more than 20.
  expect reads[24] == reads[20] and reads[24] <= 1 + 20
}

// Moving in a level at a time leaves the pool full of tiles that the last view falls back on.
test "a view that fits in the pool gets sharp, whatever was seen before" (
  extra_slots: Small,
  budget: Small,
  spots: [Spot; 6],
) {
  var world = World(2 + extra_slots)
  view = spots[..1 + extra_slots]
  for levels_coarser in [2, 1, 0] {
    for _ in 0..view.size.ceil_div(1 + budget) {
      world.draw(view, levels_coarser)
      world.end_frame(1 + budget)
    }
  }

  world.draw(view, levels_coarser: 0)
  expect world.misses.is_empty()
}

fn World.draw(edit self, view: [Spot], levels_coarser: Int) {
  for at in view {
    @sample(0, fraction(at.u), fraction(at.v), at.level % 2 + levels_coarser)
  }
}
