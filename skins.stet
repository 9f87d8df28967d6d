// Virtual textures: enormous painted skins, sampled through a small pool of tiles.

pub module

import ./src/batch { Batch }
import ./src/block_filter
import ./src/colors
import ./src/cutter
import ./src/indirection { Slot, Table }
import ./src/occupancy { Occupant, Slots }
import ./src/planning { Request }
import ./src/sampling { Sampler }
import ./src/storage
import ./src/tiling { texel_bytes }
import ./src/wanted { Misses }
import ./src/window { Key, Window }

pub type Color = colors.Color
pub type Sample = sampling.Sample
pub type Side = tiling.Side
pub type TileSize = tiling.TileSize
pub type Level = tiling.Level
pub type Tile = tiling.Tile
pub type Grid = tiling.Grid
pub type Layout = tiling.Layout
pub type SlotCount = occupancy.SlotCount
pub type SimulatedStorage = storage.SimulatedStorage
pub trait Storage = storage.Storage

// Cuts an image into tiles at every level. It calls `read_row` for each row in turn, from the top,
// and `write_tile` for each tile as soon as it's complete. Both are RGBA bytes. It never holds more
// than about two rows of tiles, so the image can be far larger than memory.
pub fn cut<E>(
  layout: Layout,
  read_row: fn(Int, edit [u8]) fails E,
  write_tile: fn(Tile, [u8]) fails E,
) fails E {
  cutter.cut(layout, read_row, write_tile)
}

// Refers to a skin in a pool. Use it only with the pool that it came from.
pub type Skin { index: Size }

pub Skin is Equal

// `missing` is how many different tiles a frame's samples missed, and `loaded` is how many of those
// were then loaded. If some are missing and none is loaded, though the budget allowed it, the view
// needs a larger pool or coarser levels.
pub data FrameReport { missing: Size, loaded: Size }

pub type AddError = pool_full | other_tile_size

AddError is Shown {
  fn text(self) -> LogLine {
    match self {
      :pool_full => "each of the pool's slots already holds a skin's coarsest tile"
      :other_tile_size => "the skin was cut into tiles of another size than the pool's"
    }
  }
}

// A fixed number of slots for tiles, which any number of skins share. S is where their tiles are
// stored.
pub type Pool<S: Storage> {
  tile_size: TileSize,
  slots: Slots,

  // The slots' tiles, one after another.
  texels: List<u8>,

  // A tile is read here first, so that a read that fails halfway spoils no slot.
  incoming: List<u8>,

  skins: List<Mapping<S>>,
  window: Window,
  batch: Box<Batch>,
}

type Mapping<S: Storage> {
  sampler: Sampler,
  source: S,

  // How many times in a row a tile couldn't be read, by its index.
  failed_reads: Map<Size, Int> = Map(),
}

// Each skin keeps one of the slots for its coarsest tile, and the rest go to whatever is wanted.
pub fn Pool.new(slots: SlotCount, tile_size: TileSize = tiling.default_tile_size) -> Pool<S> {
  Pool {
    tile_size,
    slots: Slots(slots),
    texels: List.filled(slots * tiling.tile_bytes(tile_size), u8(0)),
    incoming: List.filled(tiling.tile_bytes(tile_size), u8(0)),
    skins: [],
    window: Window.closed(),
    batch: Box.of(Batch()),
  }
}

// Adds a skin and loads its coarsest tile, which is never evicted. If it fails, the pool is as it
// was.
pub fn Pool.add(edit self, take source: S) -> Skin fails AddError | S.Failure {
  layout = source.layout()
  if layout.tile_size != @tile_size { fail AddError.other_tile_size }
  @close_window()
  slot = (@slots.victims().min_by(victim => victim.rank()) else fail AddError.pool_full).slot

  sampler = Sampler { table: Table(layout, slot), misses: Misses(layout.tile_count) }
  var mapping = Mapping { sampler, source }
  mapping.source.read_tile(layout.tile_at(0), edit @incoming)
  @install(slot, evicted: @slots.pin(slot))
  @skins.push(mapping)
  Skin { index: @skins.size - 1 }
}

// Returns the color at u and v, which run from 0 at the skin's top left to 1 at its bottom right.
// It comes from the finest loaded tile at `level` or coarser. If that isn't the tile at `level`,
// the miss is recorded for the end of the frame.
//
// As on a GPU, a position beyond the skin gets its edge, and a level beyond its levels gets the
// nearest one. NaN counts as 0.
pub inline fn Pool.sample(edit self, skin: Skin, u: F64, v: F64, level: Int = 0) -> Sample {
  // It doesn't search. test/constant_time.sh would also notice a loop that went round these calls.
  claim Layout.index_at.calls.size <= 1 and Table.best.calls.size <= 1
  claim terminates
  claim never allocates

  key = Key { skin: skin.index, level }
  color = @window.sample(@texels, key, u, v) else @sample_elsewhere(skin.index, level, u, v)
  Sample { color: colors.color_of(color), level: @window.found }
}

// Takes a sample that's outside the window, and moves the window there. It's `simd` so that it
// stays out of the caller's loop.
simd fn Pool.sample_elsewhere(edit self, skin: Size, level: Int, u: F64, v: F64) -> colors.Word {
  @count_window()
  (color, moved) = @skins[skin].sampler.sample(@texels, Key { skin, level }, u, v)
  @window = moved
  color
}

inline fn Pool.count_window(edit self) {
  if @window.samples > 0 {
    @skins[@window.skin()].sampler.count(edit @slots, @window.lookup, @window.samples)
  }
}

// This has to come before anything that reads the counts, or loads or evicts a tile.
fn Pool.close_window(edit self) {
  @count_window()
  @window = Window.closed()
}

// Does just what a `sample` at each of the positions would, but several times as fast if they're
// close together, as in a row of pixels. For each, it writes four bytes of `rgba`, and the level
// that was used in `levels`.
pub fn Pool.sample_all(
  edit self,
  skin: Skin,
  us: [F64],
  vs: [F64],
  level: Int,
  edit rgba: [u8],
  edit levels: [u8],
) {
  require vs.size == us.size, levels.size == us.size, rgba.size == us.size * texel_bytes
  claim terminates
  claim never allocates

  edit sampler = @skins[skin.index].sampler
  var done: Size = 0

  // What's too short for a block is sampled singly, and so is all of a pool of over 17 GB.
  while us.size - done >= block_filter.lanes and @texels.size <= batch.max_pool_bytes {
    end = min(done + batch.max_size, us.size)
    sampler.sample_batch(
      edit @slots,
      edit @batch,
      @texels,
      us[done..end],
      vs[done..end],
      level.clamp(0, sampler.table.layout.coarsest),
      edit rgba[done * texel_bytes..end * texel_bytes],
      edit levels[done..end],
    )

    done = end
  }

  for at in done..us.size {
    sample = @sample(skin, us[at], vs[at], level)
    sample.color.write(edit rgba, at)
    levels[at] = u8(sample.level)
  }
}

// Loads at most `budget` of the tiles that were missed since the last call, most missed first, and
// forgets the other misses.
//
// It stops at a tile that can't be read, and passes the storage's failure on. The frame has still
// ended, the earlier loads stand, and the pool can go on being used.
pub fn Pool.end_frame(edit self, budget: Size) -> FrameReport fails S.Failure {
  claim if succeeds { result.loaded <= budget }

  requests = @take_requests()
  missing = requests.size
  loads = planning.plan(requests, @slots.victims(), budget)
  @slots.end_frame()
  for load in loads { @load(load.request, load.victim.slot) }
  FrameReport { missing, loaded: loads.size }
}

pub fn Pool.layout(self, skin: Skin) -> read Layout { @skins[skin.index].sampler.table.layout }

pub fn Pool.storage(self, skin: Skin) -> read S { @skins[skin.index].source }

pub fn Pool.is_loaded(self, skin: Skin, tile: Tile) -> Bool {
  @layout(skin).has(tile) and @skins[skin.index].sampler.table.is_loaded(tile)
}

fn Pool.take_requests(edit self) -> List<Request> {
  @close_window()
  var requests = List<Request>()
  for skin, edit mapping in @skins {
    mapping.sampler.misses.drain((index, misses) => {
      failed_reads = mapping.failed_reads.get(index) else 0
      requests.push(Request { skin, index, misses, failed_reads })
    })
  }

  requests
}

fn Pool.load(edit self, request: Request, slot: Slot) fails S.Failure {
  skin = request.skin
  tile = @skins[skin].sampler.table.layout.tile_at(request.index)
  @skins[skin].source.read_tile(tile, edit @incoming) catch failure {
    @skins[skin].failed_reads.increment(request.index)
    fail failure
  }

  _ = @skins[skin].failed_reads.swap_remove(request.index)
  @install(slot, evicted: @slots.fill(slot, Occupant { skin, tile }))
  @skins[skin].sampler.table.load(tile, slot)
}

// Moves the incoming tile into a slot, and unmaps the tile that was there.
fn Pool.install(edit self, slot: Slot, evicted: Occupant?) {
  if evicted is some(occupant) { @skins[occupant.skin].sampler.table.evict(occupant.tile) }
  @texels[slot * @incoming.size..(slot + 1) * @incoming.size].copy_from(@incoming)
}
