// The part of a pool that knows nothing of storage: the tiles that it holds, each skin's table, and
// the counts of this frame's samples. A skin is known by its position.

part proofs/cache

import ./batch { Batch }
import ./block_filter
import ./colors
import ./indirection { Slot, Table }
import ./occupancy { Content, Hits, Occupant, SlotCount, Slots, Victim }
import ./rules { bytes_in_slot }
import ./sampling { Sample, Sampler }
import ./tiling { Layout, Side, Tile, TileSize, texel_bytes, tile_bytes }
import ./wanted { Misses }
import ./window { Key, Window }

pub type Cache {
  pub readonly tile_size: TileSize,
  slots: Slots,

  // The slots' tiles, one after another.
  texels: List<u8>,

  samplers: List<Sampler>,
  window: Window,
  batch: Box<Batch>,
}
  // This is tested when the window moves, so `sample` brings no such guard into its caller.
  where window.end <= texels.size
  claim @texels.size == @slots.contents.size * tile_bytes(@tile_size)
  // The tables and the slots agree on where each tile is, so no slot is in two tiles' use.
  claim every skin, sampler in @samplers {
    sampler.table.layout.tile_size == @tile_size and agrees(sampler.table, skin, @slots.contents)
  }
  claim every content in @slots.contents {
    if content is :evictable(occupant) { occupant.skin < @samplers.size }
  }
  // The tile that the window remembers is still the right one.
  claim if @window.is_open() {
    @samplers.get(@window.skin()) is some(sampler) and @window.is_current(sampler.table)
  }

pub spec fn Cache.skin_count(self) -> Int { @samplers.size }

// The bytes that the cache has for a tile, or none if it isn't loaded.
pub spec fn Cache.held(self, skin: Size, tile: Tile) -> [u8]? {
  if skin < @samplers.size { rules.held(@samplers[skin].table, @texels, tile) } else { none }
}

// The slot doesn't hold a coarsest tile.
pub spec fn Cache.is_spare(self, slot: Slot) -> Bool { @slots.is_spare(slot) }

// Each skin that `before` had still has its coarsest tile, with the same bytes.
pub spec fn Cache.keeps_coarsest(self, before: Cache) -> Bool {
  before.skin_count() <= @skin_count() and every skin in 0..before.skin_count() {
    tile = before.layout(skin).coarsest_tile()
    @layout(skin) == before.layout(skin)
      and @held(skin, tile) is not none
      and @held(skin, tile) == before.held(skin, tile)
  }
}

// Apart from those in `arrived`, each tile is as it was in `before`, or else has been evicted.
pub spec fn Cache.has_only_gained(self, arrived: [Occupant], before: Cache) -> Bool {
  every skin: Size {
    every tile: Tile {
      @held(skin, tile) is none
        or @held(skin, tile) == before.held(skin, tile)
        or arrived.has(Occupant { skin, tile })
    }
  }
}

// The tile isn't loaded, and every other one is as it was in `before`.
pub spec fn Cache.has_only_lost(self, skin: Size, tile: Tile, before: Cache) -> Bool {
  @skin_count() == before.skin_count() and every at: Size {
    every other: Tile {
      @held(at, other) == if at == skin and other == tile { none } else { before.held(at, other) }
    }
  }
}

// The skin's coarsest tile is still loaded, and every other tile is as it was in `before`.
pub spec fn Cache.has_only_renewed(self, skin: Size, before: Cache) -> Bool {
  @skin_count() == before.skin_count() and every at in 0..@skin_count() {
    @layout(at) == before.layout(at) and every tile: Tile {
      if at == skin and tile == @layout(at).coarsest_tile() {
        @held(at, tile) is not none
      } else {
        @held(at, tile) == before.held(at, tile)
      }
    }
  }
}

// A list that can be as long as any budget, which one of code's can't.
pub spec data Arrivals { tiles: List<Occupant> }

pub spec fn Cache.has_gained_at_most(self, count: Size, before: Cache) -> Bool {
  opaque
  any arrived: Arrivals {
    arrived.tiles.size <= count and @has_only_gained(arrived.tiles, before)
  }
}

// Nothing has been loaded, evicted or overwritten since `before`.
pub spec fn Cache.holds_the_same_as(self, before: Cache) -> Bool {
  @tile_size == before.tile_size
    and @texels == before.texels
    and @slots.contents == before.slots.contents
    and @samplers.size == before.samplers.size
    and every skin in 0..@samplers.size { @samplers[skin].table == before.samplers[skin].table }
}

// This level and color are the right ones for a sample of the skin, given what's loaded.
pub spec fn Cache.is_right(
  self,
  skin: Size,
  u: F64,
  v: F64,
  level: Int,
  found: Int,
  color: [u8; 4],
) -> Bool {
  skin < @samplers.size
    and rules.is_right(@samplers[skin].table, @texels, u, v, level, found, color)
}

// These two facts about floats are always true, but that's only tested.
pub spec fn Cache.has_exact_floats(self, skin: Size, u: F64, v: F64) -> Bool {
  skin < @samplers.size
    and is_exact(u, @samplers[skin].table.layout.width)
    and is_exact(v, @samplers[skin].table.layout.height)
}

spec fn is_exact(fraction: F64, side: Side) -> Bool {
  window.scales_exactly(fraction, side) and block_filter.converts_exactly(fraction, side)
}

// The first `count` samples of a run are right.
pub spec fn Cache.is_right_run(
  self,
  skin: Size,
  us: [F64],
  vs: [F64],
  level: Int,
  rgba: [u8],
  levels: [u8],
  count: Int,
) -> Bool {
  count <= min(us.size, min(vs.size, levels.size)) and every k in 0..count {
    if @has_exact_floats(skin, us[k], vs[k]) {
      @is_right(skin, us[k], vs[k], level, levels[k], rules.color_at(rgba, k))
    }
  }
}

pub fn Cache.new(slots: SlotCount, tile_size: TileSize) -> Cache {
  claim result.skin_count() == 0 and result.tile_size == tile_size

  Cache {
    tile_size,
    slots: Slots(slots),
    texels: List.filled(slots * tile_bytes(tile_size), u8(0)),
    samplers: [],
    window: Window.closed(),
    batch: Box.of(Batch()),
  }
}

pub fn Cache.layout(self, skin: Size) -> read Layout { @samplers[skin].table.layout }

pub fn Cache.table(self, skin: Size) -> read Table { @samplers[skin].table }

pub fn Cache.frames_ended(self) -> Size { @slots.frames_ended }

pub fn Cache.is_loaded(self, skin: Size, tile: Tile) -> Bool {
  claim result == (@held(skin, tile) is not none)

  @layout(skin).has(tile) and @samplers[skin].table.is_loaded(tile)
}

// Adds a skin, and gives a slot to its coarsest tile for good.
pub fn Cache.add(edit self, layout: Layout, slot: Slot, coarsest: [u8]) {
  spec added = (old self).skin_count()
  proved require @is_spare(slot),
    layout.tile_size == @tile_size,
    coarsest.size == layout.tile_bytes()
  claim @skin_count() == added + 1
    and @layout(added) == layout
    and @held(added, layout.coarsest_tile()) == coarsest
  claim @has_only_gained([Occupant { skin: added, tile: layout.coarsest_tile() }], old self)

  claim @keeps_coarsest(old self)

  @close_window()
  @vacate(slot)
  @write(slot, coarsest)
  sampler = Sampler { table: Table(layout, slot), misses: Misses(layout.tile_count) }
  @slots.pin(slot, @samplers.size)
  @samplers.push(sampler)
}

pub fn Cache.load(edit self, skin: Size, tile: Tile, slot: Slot, bytes: [u8], uses: Size) {
  proved require @is_spare(slot), bytes.size == tile_bytes(@tile_size)
  claim @skin_count() == (old self).skin_count() and @held(skin, tile) == bytes
  claim @has_only_gained([Occupant { skin, tile }], old self)

  claim @keeps_coarsest(old self)
  claim every other: Slot { @is_spare(other) == (old self).is_spare(other) }

  @close_window()
  @vacate(slot)
  @write(slot, bytes)
  @samplers[skin].table.load(tile, slot)
  @slots.fill(slot, Occupant { skin, tile }, uses)
}

// Overwrites a skin's coarsest tile in its own slot.
pub fn Cache.renew(edit self, skin: Size, coarsest: [u8]) {
  proved require skin < @skin_count(), coarsest.size == tile_bytes(@tile_size)
  claim @has_only_renewed(skin, old self) and @held(skin, @layout(skin).coarsest_tile()) == coarsest
  claim every slot: Slot { @is_spare(slot) == (old self).is_spare(slot) }

  @close_window()
  slot = @table(skin).best_for(@layout(skin).coarsest_tile()).slot()
  prove @table(skin).slot_of(@layout(skin).coarsest_tile()) == slot
  prove every at, sampler in @samplers {
    every tile: Tile {
      if sampler.table.slot_of(tile) == slot {
        at == skin and tile == @layout(skin).coarsest_tile()
      }
    }
  }

  @write(slot, coarsest)
}

// Empties a tile's slot, or returns false if it isn't loaded or is a coarsest one.
pub fn Cache.drop(edit self, skin: Size, tile: Tile) -> Bool {
  claim result
    == ((old self).held(skin, tile) is not none and tile != @layout(skin).coarsest_tile())
  claim if result { @has_only_lost(skin, tile, old self) } else { identical(self, old self) }
  claim @keeps_coarsest(old self)

  if not @is_loaded(skin, tile) or tile.level == @layout(skin).coarsest { return false }
  @close_window()
  @vacate(@table(skin).best_for(tile).slot())
  true
}

// Evicts the tile that's in a slot, if there is one.
fn Cache.vacate(edit self, slot: Slot) {
  proved require @is_spare(slot), not @window.is_open()
  claim @slots.contents == (old @slots.contents).with_item_at(slot, :empty)
  claim @texels == old @texels
    and @tile_size == old @tile_size
    and @samplers.size == old @samplers.size
  claim every skin in 0..@samplers.size {
    was = (old @samplers)[skin].table
    now = @samplers[skin].table
    now.layout == was.layout and every tile: Tile {
      now.slot_of(tile) == if was.slot_of(tile) == slot { none } else { was.slot_of(tile) }
    }
  }

  if @slots.clear(slot) is some(occupant) { @samplers[occupant.skin].table.evict(occupant.tile) }
}

fn Cache.write(edit self, slot: Slot, bytes: [u8]) {
  proved require slot < @slots.contents.size, bytes.size == tile_bytes(@tile_size)
  claim bytes_in_slot(@texels, @tile_size, slot) == bytes
  claim every other: Slot {
    other == slot
      or bytes_in_slot(@texels, @tile_size, other) == bytes_in_slot(old @texels, @tile_size, other)
  }

  @texels[slot * bytes.size..(slot + 1) * bytes.size].copy_from(bytes)
}

// The slots that could be given to another tile.
pub fn Cache.victims(edit self) -> List<Victim> {
  claim every victim in result { @is_spare(victim.slot) }
  claim @holds_the_same_as(old self)

  @close_window()
  @slots.victims()
}

// The tiles that this frame's samples asked for and got, apart from the coarsest ones.
pub fn Cache.hits(edit self) -> List<Hits> {
  claim @holds_the_same_as(old self)

  @close_window()
  @slots.all_hits()
}

// A tile that samples missed, by its index in its skin's layout.
pub data Miss { skin: Size, index: Size, count: Size }

// Returns this frame's misses, and starts the next one's counts.
pub fn Cache.end_frame(edit self) -> List<Miss> {
  claim @holds_the_same_as(old self)

  @close_window()
  var missed = List<Miss>()
  for skin, edit sampler in @samplers {
    sampler.misses.drain((index, count) => missed.push(Miss { skin, index, count }))
  }

  @slots.end_frame()
  missed
}

pub inline fn Cache.sample(edit self, skin: Size, u: F64, v: F64, level: Int) -> Sample {
  claim @holds_the_same_as(old self)
  claim if @has_exact_floats(skin, u, v) {
    @is_right(skin, u, v, level, result.level, result.color.bytes())
  }

  color =
    @window.sample(@texels, Key { skin, level }, u, v) else @sample_elsewhere(skin, level, u, v)
  Sample { color: colors.color_of(color), level: @window.found }
}

// Takes a sample that's outside the window, and moves the window there. It's `simd` so that it
// stays out of the caller's loop.
simd fn Cache.sample_elsewhere(edit self, skin: Size, level: Int, u: F64, v: F64) -> colors.Word {
  claim @holds_the_same_as(old self)
  claim @is_right(skin, u, v, level, @window.found, colors.color_of(result).bytes())

  @count_window()
  (color, moved) = @samplers[skin].sample(@texels, Key { skin, level }, u, v)
  @window = moved
  color
}

inline fn Cache.count_window(edit self) {
  if @window.samples > 0 {
    @samplers[@window.skin()].count(edit @slots, @window.lookup, @window.samples)
  }
}

// This has to come before anything that reads the counts, or loads or evicts a tile.
fn Cache.close_window(edit self) {
  claim @holds_the_same_as(old self) and not @window.is_open()

  @count_window()
  @window = Window.closed()
}

pub fn Cache.sample_all(
  edit self,
  skin: Size,
  us: [F64],
  vs: [F64],
  level: Int,
  edit rgba: [u8],
  edit levels: [u8],
) {
  require vs.size == us.size, levels.size == us.size, rgba.size == us.size * texel_bytes
  claim @holds_the_same_as(old self) and @is_right_run(skin, us, vs, level, rgba, levels, us.size)

  var done: Size = 0

  // What's too short for a block is sampled singly, and so is all of a pool of over 17 GB.
  while us.size - done >= block_filter.lanes and @texels.size <= batch.max_pool_bytes {
    invariant @holds_the_same_as(old self)
      and (old self).is_right_run(skin, us, vs, level, rgba, levels, done)

    end = min(done + batch.max_size, us.size)
    @sample_batch(
      skin,
      us[done..end],
      vs[done..end],
      level,
      edit rgba[done * texel_bytes..end * texel_bytes],
      edit levels[done..end],
    )

    done = end
  }

  for at in done..us.size {
    invariant @holds_the_same_as(old self)
      and (old self).is_right_run(skin, us, vs, level, rgba, levels, at)

    sample = @sample(skin, us[at], vs[at], level)
    sample.color.write(edit rgba, at)
    levels[at] = u8(sample.level)
  }
}

inline fn Cache.sample_batch(
  edit self,
  skin: Size,
  us: [F64],
  vs: [F64],
  level: Int,
  edit rgba: [u8],
  edit levels: [u8],
) {
  proved require @texels.size <= batch.max_pool_bytes
  claim @holds_the_same_as(old self) and @is_right_run(skin, us, vs, level, rgba, levels, us.size)

  edit sampler = @samplers[skin]
  wanted = level.clamp(0, sampler.table.layout.coarsest)
  sampler.sample_batch(edit @slots, edit @batch, @texels, us, vs, wanted, edit rgba, edit levels)
}
