// Samples one skin: finds the best tile, records its use and any miss, and blends its texels.

part proofs/sampling

import ./batch { Batch, max_pool_bytes, max_size, shares_tile }
import ./block_filter { converts_exactly, lanes }
import ./colors { Color, Word }
import ./filter { fraction_bits }
import ./indirection { Entry, Lookup, Table }
import ./occupancy { Slots }
import ./rules
import ./tiling { Layout, Level, bordered_side, texel_bytes }
import ./wanted { Misses }
import ./window { Key, Window }

// `level` is the level that the color came from, which is coarser than the one that was asked for
// if that tile isn't loaded.
pub data Sample { color: Color, level: Level }

pub data Sampler { table: Table, misses: Misses }

// Takes a sample that's outside the window, and returns its color and a window on its tile.
// `texels` is all of the pool's tiles.
pub inline fn Sampler.sample(self, texels: [u8], key: Key, u: F64, v: F64) -> (Word, Window) {
  claim result.1.skin() == key.skin and result.1.is_current(@table)
  claim rules.is_right(
    @table,
    texels,
    u,
    v,
    key.level,
    result.1.found,
    colors.color_of(result.0).bytes(),
  )

  layout = @table.layout
  x = filter.position_of(u, layout.width)
  y = filter.position_of(v, layout.height)
  lookup = @look_up(x, y, key.level.clamp(0, layout.coarsest))
  found = lookup.best.level()
  color =
    filter.color_in_tile(@tile_in(texels, lookup.best), layout.tile_size, x >> found, y >> found)
  proof {
    // The word's bytes are the color's channels.
    rules.word_has_channels(color)

    // The tile that was blended is the one in the table's slot.
    unfold rules.bytes_in_slot(texels, layout.tile_size, lookup.best.slot())

    // The table points at the finest loaded tile, so blending that one is enough.
    rules.best_tile_is_right(
      @table,
      texels,
      x,
      y,
      lookup.level,
      lookup.best,
      colors.color_of(color).bytes(),
    )
  }

  (color, Window.around(layout, key, lookup, x, y))
}

// Takes a batch of samples. Neighboring pixels mostly share a tile, so one lookup serves many.
pub simd fn Sampler.sample_batch(
  edit self,
  edit slots: Slots,
  edit batch: Batch,
  texels: [u8],
  us: [F64],
  vs: [F64],
  level: Level,
  edit rgba: [u8],
  edit levels: [u8],
) {
  require lanes <= us.size <= max_size, vs.size == us.size
  require levels.size == us.size, rgba.size == us.size * texel_bytes
  proved require texels.size <= max_pool_bytes,
    rules.has_room_for(texels, @table),
    level <= @table.layout.coarsest
  claim Layout.index_at.calls.size <= us.size and Table.best.calls.size <= us.size
  claim @table == old @table and slots.contents == old slots.contents
  claim every k in 0..us.size {
    if converts_exactly(us[k], @table.layout.width)
        and converts_exactly(vs[k], @table.layout.height) {
      rules.is_right(@table, texels, us[k], vs[k], level, levels[k], rules.color_at(rgba, k))
    }
  }

  batch.place(@table.layout, us, vs, rgba)

  tile_size = @table.layout.tile_size
  tile_texels = bordered_side(tile_size) * bordered_side(tile_size)
  var at: Size = 0
  while at < us.size {
    decreases us.size - at
    invariant Layout.index_at.calls.size <= at and Table.best.calls.size <= at
    invariant every k in 0..at { is_in_best_tile(@table, texels, level, spot_of(batch, k)) }

    (x, y) = batch.position(at)
    lookup = @look_up(x, y, level)
    start = lookup.best.slot() * tile_texels
    prove (lookup.best.slot() + 1) * @table.layout.tile_bytes() <= texels.size

    // This is what the limit on the pool's size is for.
    prove start < block_filter.max_texels
    end = batch.follow_tile(at, us.size, tile_size, level, lookup.best.level(), start)
    prove every k in at..end { is_in_best_tile(@table, texels, level, spot_of(batch, k)) } by {
      unfold shares_tile(batch.xs[k], batch.xs[at], tile_size, level)
      unfold shares_tile(batch.ys[k], batch.ys[at], tile_size, level)
      unfold is_in_best_tile(@table, texels, level, spot_of(batch, k))
    }

    @count(edit slots, lookup, samples: end - at)
    at = end
  }

  prove every k in 0..us.size {
    (batch.offsets[k] + 2) * 4 + (tile_size + 2) * 4 <= texels.size
  } by {
    spot_is_in_pool(@table, texels, level, spot_of(batch, k))
  }

  batch.blend(texels, tile_size, edit rgba, edit levels)
  prove every k in 0..us.size {
    if converts_exactly(us[k], @table.layout.width)
        and converts_exactly(vs[k], @table.layout.height) {
      rules.is_right(@table, texels, us[k], vs[k], level, levels[k], rules.color_at(rgba, k))
    }
  } by {
    spot_gives_right_sample(@table, texels, level, spot_of(batch, k), rules.color_at(rgba, k))
  }
}

inline fn Sampler.look_up(self, x: Size, y: Size, level: Level) -> Lookup {
  @table.look_up(level, x >> fraction_bits, y >> fraction_bits)
}

// Records that some samples used a tile, and missed the one that they wanted if that's another.
pub inline fn Sampler.count(edit self, edit slots: Slots, lookup: Lookup, samples: Size) {
  if lookup.best.level() == lookup.level {
    slots.count_hits(lookup.best.slot(), samples)
  } else {
    @misses.record(lookup.index, samples)
    slots.count_fallbacks(lookup.best.slot(), samples)
  }
}

inline fn Sampler.tile_in(self, texels: [u8], entry: Entry) -> [u8] {
  from texels

  size = @table.layout.tile_bytes()
  texels[entry.slot() * size..(entry.slot() + 1) * size]
}
