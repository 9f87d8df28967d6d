// Virtual textures: enormous painted skins, sampled through a small pool of tiles.

pub module

import ./src/cache { Cache }
import ./src/colors
import ./src/cutter
import ./src/frame_plan { FramePlan, StaleTile, Step }
import ./src/indirection { Slot, Table }
import ./src/occupancy { Occupant, Victim }
import ./src/planning
import ./src/sampling
import ./src/source { Source }
import ./src/storage
import ./src/tiling { texel_bytes }

pub type Color = colors.Color
pub type Sample = sampling.Sample
pub type Side = tiling.Side
pub type TileSize = tiling.TileSize
pub type Level = tiling.Level
pub type Tile = tiling.Tile
pub type Grid = tiling.Grid
pub type Layout = tiling.Layout
pub type SlotCount = occupancy.SlotCount
pub type SimulatedStorage = storage.SimulatedStorage
pub trait Storage = storage.Storage

// Cuts an image into tiles at every level. It calls `read_row` for each row in turn, from the top,
// and `write_tile` for each tile as soon as it's complete. Both are RGBA bytes, and a row starts as
// zeros. It never holds more than about two rows of tiles, so the image can be far larger than
// memory.
pub fn cut<E>(
  layout: Layout,
  read_row: fn(Int, edit [u8]) fails E,
  write_tile: fn(Tile, [u8]) fails E,
) fails E {
  cutter.cut(layout, read_row, write_tile)
}

// Refers to a skin in a pool. Use it only with the pool that it came from.
pub type Skin { index: Size }

pub Skin is Equal

// `missing` is how many different tiles a frame's samples missed, and `loaded` is how many tiles
// then arrived. That may be the larger, since it counts stale tiles, and a gradual frame's tiles in
// between. If some are missing and none is loaded, though the budget allowed it, the view needs a
// larger pool or coarser levels.
pub data FrameReport { missing: Size, loaded: Size }

// A skin takes 16 bytes for each tile of each level, whether or not it's loaded.
const max_tile_count = 1 << 28

pub type AddError = pool_full | other_tile_size | too_large

AddError is Shown {
  fn text(self) -> LogLine {
    match self {
      :pool_full => "each of the pool's slots already holds a skin's coarsest tile"
      :other_tile_size => "the skin was cut into tiles of another size than the pool's"
      :too_large => "the skin is too large, with over 2^28 tiles in all of its levels"
    }
  }
}

// A fixed number of slots for tiles, which any number of skins share. S is where their tiles are
// stored.
pub type Pool<S: Storage> {
  cache: Cache,

  // Each skin's storage, in the cache's order.
  sources: List<Source<S>>,

  // A tile is read here first, so that a read that fails halfway spoils no slot.
  incoming: List<u8>,
}
  claim @sources.size == @cache.skin_count()
    and @incoming.size == tiling.tile_bytes(@cache.tile_size)
  // Each loaded tile has just the bytes that its own skin's storage last gave for it.
  claim every skin, source in @sources {
    every tile: Tile {
      if @cache.held(skin, tile) is some(bytes) { source.given.get(tile) == bytes }
    }
  }
  // A skin's coarsest tile is never evicted, even by a call that fails, and only a frame's end can
  // overwrite it.
  claim every pub method except [end_frame] { @cache.keeps_coarsest(old @cache) }

// Each skin still has its coarsest tile. That has the same bytes as in `before`, unless it was
// stale and no longer is, which takes a successful read of it.
spec fn Pool.renews_only_stale_tiles(self, before: Pool<S>) -> Bool {
  @sources.size == before.sources.size and every skin in 0..@sources.size {
    tile = before.cache.layout(skin).coarsest_tile()
    @cache.layout(skin) == before.cache.layout(skin)
      and @cache.held(skin, tile) is not none
      and (@cache.held(skin, tile) == before.cache.held(skin, tile)
        or (before.sources[skin].is_stale and not @sources[skin].is_stale))
  }
}

// Each skin keeps one of the slots for its coarsest tile, and the rest go to whatever is wanted.
pub fn Pool.new(slots: SlotCount, tile_size: TileSize = tiling.default_tile_size) -> Pool<S> {
  Pool {
    cache: Cache(slots, tile_size),
    sources: [],
    incoming: List.filled(tiling.tile_bytes(tile_size), u8(0)),
  }
}

// Adds a skin and loads its coarsest tile, which is never evicted. If it fails, the pool is as it
// was.
pub fn Pool.add(edit self, take source: S) -> Skin fails AddError | S.Failure {
  claim if succeeds {
    result.index == old @sources.size and @cache.skin_count() == result.index + 1
  }

  claim if fails { @cache.holds_the_same_as(old @cache) }

  layout = source.layout()
  if layout.tile_size != @cache.tile_size { fail AddError.other_tile_size }
  if layout.tile_count > max_tile_count { fail AddError.too_large }
  slot = (@cache.victims().min_by(victim => victim.rank()) else fail AddError.pool_full).slot

  var added = Source.new(source)
  added.read(layout, layout.coarsest_tile(), edit @incoming)
  @cache.add(layout, slot, @incoming)
  @sources.push(added)
  Skin { index: @sources.size - 1 }
}

// Returns the color at u and v, which run from 0 at the skin's top left to 1 at its bottom right.
// It comes from the finest loaded tile at `level` or coarser. If that isn't the tile at `level`,
// the miss is recorded for the end of the frame.
//
// As on a GPU, a position beyond the skin gets its edge, and a level beyond its levels gets the
// nearest one. NaN counts as 0.
pub inline fn Pool.sample(edit self, skin: Skin, u: F64, v: F64, level: Int = 0) -> Sample {
  // It doesn't search. test/constant_time.sh would also notice a loop that went round these calls.
  claim Layout.index_at.calls.size <= 1 and Table.best.calls.size <= 1
  claim terminates
  claim never allocates
  claim @cache.holds_the_same_as(old @cache)

  // It comes from the finest loaded tile that covers it, and blends only that tile's own bytes.
  claim if @cache.has_exact_floats(skin.index, u, v) {
    @cache.is_right(skin.index, u, v, level, result.level, result.color.bytes())
  }

  @cache.sample(skin.index, u, v, level)
}

// Does just what a `sample` at each of the positions would, but several times as fast if they're
// close together, as in a row of pixels. For each, it writes four bytes of `rgba`, and the level
// that was used in `levels`.
pub fn Pool.sample_all(
  edit self,
  skin: Skin,
  us: [F64],
  vs: [F64],
  level: Int,
  edit rgba: [u8],
  edit levels: [u8],
) {
  require vs.size == us.size, levels.size == us.size, rgba.size == us.size * texel_bytes
  claim terminates
  claim never allocates
  claim @cache.holds_the_same_as(old @cache)
  claim @cache.is_right_run(skin.index, us, vs, level, rgba, levels, us.size)

  @cache.sample_all(skin.index, us, vs, level, edit rgba, edit levels)
}

// Loads at most `budget` of the tiles that were missed since the last call, most missed first, and
// forgets the other misses.
//
// With `gradually`, each read goes instead to the tile that takes away the most blur, which is
// often a coarser one than was missed, and only if that's more than its slot's eviction adds. So
// the whole view sharpens together, for more reads in all. Any frame may end either way.
//
// In either kind, a stale tile (see `drop`) is wanted more than any other. It's read into its own
// slot, for one of the budget.
//
// A read that fails uses up one of the budget, evicts nothing, and ends the frame's loading for its
// own skin only. Once the other skins have had the rest of the budget, the first failure is passed
// on. The frame has still ended, its loads stand, and the pool can go on being used.
//
// A tile whose last read failed waits behind the others, except in every eighth frame, when it goes
// ahead of them.
pub fn Pool.end_frame(edit self, budget: Size, gradually: Bool = false) -> FrameReport
    fails S.Failure {
  // Whether or not a read fails, no more than the budget's tiles are read, or arrive in the pool.
  claim Source.read.calls.size <= budget
  claim @cache.has_gained_at_most(budget, old @cache)

  claim @renews_only_stale_tiles(old self)

  // A tile only stays stale for want of budget, or because a read failed.
  claim if succeeds and result.loaded < budget { @sources.all(source => not source.is_stale) }

  // A failing skin costs the others at most one read.
  claim before Pool.carry_out(skin: wanted) { Pool.carry_out(skin: wanted) never failed }

  // A failure doesn't cut the plan short.
  claim Source.read.calls.size == budget or last FramePlan.next returned none

  claim succeeds == Pool.carry_out never failed
  claim if succeeds { result.loaded == Source.read.calls.size }

  var (plan, missing) = planning.plan_frame(edit @cache, @sources, gradually)
  var first_failure: S.Failure? = none
  spec var arrived = List<Occupant>()
  for done in 0..budget {
    invariant Source.read.calls.size == done and plan.reads == done and arrived.size == done

    // This is why the frame fails just if a load did.
    invariant (first_failure is none) == Pool.carry_out never failed
    invariant @cache.has_only_gained(arrived, old @cache) and @renews_only_stale_tiles(old self)
    invariant every stale: StaleTile {
      if plan.is_waiting(stale) { planning.is_stale(old @sources, stale.skin) }
    }

    invariant every at, source in @sources {
      if source.is_stale and first_failure is none { plan.awaits(at) }
    }

    invariant every victim: Victim {
      if plan.is_free(victim) { @cache.is_spare(victim.slot) }
    }

    invariant every failed: Size {
      plan.failed_skins.has(failed) or Pool.carry_out(skin: failed) never failed
    }

    step = plan.next() else break
    skin = step.skin()
    tile = step.tile(@cache.layout(skin))
    spec arrived = arrived + [Occupant { skin, tile }]
    @carry_out(step, skin, tile) catch failure {
      if first_failure is none { first_failure = failure }
      plan.record_failure(step)
      continue
    }

    plan.record_arrival(step)
  }

  // `arrived` is the list that shows that no more than the budget's tiles were gained.
  proof cache.gains_are_counted(@cache, old @cache, cache.Arrivals { tiles: arrived }, budget)
  if take first_failure is some(failure) { fail failure }
  FrameReport { missing, loaded: plan.reads }
}

// Takes a tile out of the pool, for when it has been rewritten in its storage, and says whether it
// did. It reads nothing, and may be called at any time. Samples then fall back and miss, until a
// frame's end reads the tile afresh.
//
// It returns false if the tile isn't loaded, or is the skin's coarsest. That one is what samples
// fall back on last, so it stays loaded and becomes stale: they show its old copy until a frame's
// end has read it again.
pub fn Pool.drop(edit self, skin: Skin, tile: Tile) -> Bool {
  claim result
    == ((old @cache).held(skin.index, tile) is not none and tile != @layout(skin).coarsest_tile())

  // Its old copy is gone for good, and every other tile of every skin is as it was.
  claim if result {
    @cache.has_only_lost(skin.index, tile, old @cache) and not @sources[skin.index].given.has(tile)
  } else {
    identical(@cache, old @cache)
  }

  // A coarsest tile becomes stale instead.
  claim every at, source in @sources {
    source.is_stale
      == ((old @sources)[at].is_stale
        or (at == skin.index and tile == @layout(skin).coarsest_tile()))
  }

  claim @cache.frames_ended() == (old @cache).frames_ended()
  claim every at, source in @sources {
    every index: Size { source.failures(index) == (old @sources)[at].failures(index) }
  }

  if tile == @layout(skin).coarsest_tile() { @sources[skin.index].mark_stale() }
  if not @cache.drop(skin.index, tile) { return false }
  @sources[skin.index].forget(tile)
  true
}

pub fn Pool.layout(self, skin: Skin) -> read Layout { @cache.layout(skin.index) }

pub fn Pool.storage(self, skin: Skin) -> read S { @sources[skin.index].storage }

pub fn Pool.is_loaded(self, skin: Skin, tile: Tile) -> Bool {
  claim result == (@cache.held(skin.index, tile) is not none)

  @cache.is_loaded(skin.index, tile)
}

// Reads the step's tile, and puts it in its slot. `skin` and `tile` are the step's own, and are
// parameters so that claims can name them.
fn Pool.carry_out(edit self, step: Step, skin: Size, tile: Tile) fails S.Failure {
  proved require match step {
    :load(load) => @cache.is_spare(load.victim.slot)
    :renew(_) => skin < @sources.size and tile == @cache.layout(skin).coarsest_tile()
  }

  claim Source.read.calls.size == 1 and succeeds == Source.read never failed
  claim if fails { @cache.holds_the_same_as(old @cache) }
  claim @cache.has_only_gained([Occupant { skin, tile }], old @cache)
  claim if succeeds and step is :renew(_) {
    @cache.has_only_renewed(skin, old @cache) and not @sources[skin].is_stale
  } else {
    @cache.keeps_coarsest(old @cache)
  }

  claim @sources.size == old @sources.size and every at, source in @sources {
    if source.is_stale { (old @sources)[at].is_stale }
  }

  claim every other: Slot { @cache.is_spare(other) == (old @cache).is_spare(other) }

  @sources[skin].read(@cache.layout(skin), tile, edit @incoming)
  match step {
    :load(load) => @cache.load(skin, tile, load.victim.slot, @incoming, load.uses)
    :renew(_) => @cache.renew(skin, @incoming)
  }

  prove every at, source in @sources {
    every other: Tile {
      (at == skin and other == tile)
        or source.given.get(other) == (old @sources)[at].given.get(other)
    }
  }
}
