// The part of a pool that knows nothing of storage: the tiles that it holds, each skin's table, and
// the counts of this frame's samples. A skin is known by its position.

import ./batch { Batch }
import ./block_filter
import ./colors
import ./indirection { Slot, Table }
import ./occupancy { Occupant, SlotCount, Slots, Victim }
import ./sampling { Sample, Sampler }
import ./tiling { Layout, Tile, TileSize, texel_bytes, tile_bytes }
import ./wanted { Misses }
import ./window { Key, Window }

pub type Cache {
  pub readonly tile_size: TileSize,
  slots: Slots,

  // The slots' tiles, one after another.
  texels: List<u8>,

  samplers: List<Sampler>,
  window: Window,
  batch: Box<Batch>,
}

pub fn Cache.new(slots: SlotCount, tile_size: TileSize) -> Cache {
  Cache {
    tile_size,
    slots: Slots(slots),
    texels: List.filled(slots * tile_bytes(tile_size), u8(0)),
    samplers: [],
    window: Window.closed(),
    batch: Box.of(Batch()),
  }
}

pub fn Cache.layout(self, skin: Size) -> read Layout { @samplers[skin].table.layout }

pub fn Cache.is_loaded(self, skin: Size, tile: Tile) -> Bool {
  @layout(skin).has(tile) and @samplers[skin].table.is_loaded(tile)
}

// Adds a skin, and gives a slot to its coarsest tile for good.
pub fn Cache.add(edit self, layout: Layout, slot: Slot, coarsest: [u8]) {
  @close_window()
  @install(slot, coarsest, evicted: @slots.pin(slot))
  @samplers.push(Sampler { table: Table(layout, slot), misses: Misses(layout.tile_count) })
}

pub fn Cache.load(edit self, skin: Size, tile: Tile, slot: Slot, bytes: [u8]) {
  @close_window()
  @install(slot, bytes, evicted: @slots.fill(slot, Occupant { skin, tile }))
  @samplers[skin].table.load(tile, slot)
}

// Copies a tile into a slot, and unmaps the tile that was there.
fn Cache.install(edit self, slot: Slot, bytes: [u8], evicted: Occupant?) {
  if evicted is some(occupant) { @samplers[occupant.skin].table.evict(occupant.tile) }
  @texels[slot * bytes.size..(slot + 1) * bytes.size].copy_from(bytes)
}

// The slots that could be given to another tile.
pub fn Cache.victims(edit self) -> List<Victim> {
  @close_window()
  @slots.victims()
}

// Visits the skin, the index and the count of each tile that was missed, and starts a new frame's
// counts.
pub fn Cache.end_frame(edit self, visit: fn(Size, Size, Size)) {
  @close_window()
  for skin, edit sampler in @samplers {
    sampler.misses.drain((index, misses) => visit(skin, index, misses))
  }

  @slots.end_frame()
}

pub inline fn Cache.sample(edit self, skin: Size, u: F64, v: F64, level: Int) -> Sample {
  color =
    @window.sample(@texels, Key { skin, level }, u, v) else @sample_elsewhere(skin, level, u, v)
  Sample { color: colors.color_of(color), level: @window.found }
}

// Takes a sample that's outside the window, and moves the window there. It's `simd` so that it
// stays out of the caller's loop.
simd fn Cache.sample_elsewhere(edit self, skin: Size, level: Int, u: F64, v: F64) -> colors.Word {
  @count_window()
  (color, moved) = @samplers[skin].sample(@texels, Key { skin, level }, u, v)
  @window = moved
  color
}

inline fn Cache.count_window(edit self) {
  if @window.samples > 0 {
    @samplers[@window.skin()].count(edit @slots, @window.lookup, @window.samples)
  }
}

// This has to come before anything that reads the counts, or loads or evicts a tile.
fn Cache.close_window(edit self) {
  @count_window()
  @window = Window.closed()
}

pub fn Cache.sample_all(
  edit self,
  skin: Size,
  us: [F64],
  vs: [F64],
  level: Int,
  edit rgba: [u8],
  edit levels: [u8],
) {
  require vs.size == us.size, levels.size == us.size, rgba.size == us.size * texel_bytes

  edit sampler = @samplers[skin]
  var done: Size = 0

  // What's too short for a block is sampled singly, and so is all of a pool of over 17 GB.
  while us.size - done >= block_filter.lanes and @texels.size <= batch.max_pool_bytes {
    end = min(done + batch.max_size, us.size)
    sampler.sample_batch(
      edit @slots,
      edit @batch,
      @texels,
      us[done..end],
      vs[done..end],
      level.clamp(0, sampler.table.layout.coarsest),
      edit rgba[done * texel_bytes..end * texel_bytes],
      edit levels[done..end],
    )

    done = end
  }

  for at in done..us.size {
    sample = @sample(skin, us[at], vs[at], level)
    sample.color.write(edit rgba, at)
    levels[at] = u8(sample.level)
  }
}
