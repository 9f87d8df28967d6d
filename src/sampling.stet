// Samples one skin: finds the best tile, records its use and any miss, and blends its texels.

import ./block_filter { lanes }
import ./colors { Color }
import ./filter { fraction_bits }
import ./indirection { Entry, Table }
import ./occupancy { Slots }
import ./tiling { Level, texel_bytes }
import ./wanted { Misses }

// `level` is the level that the color came from, which is coarser than the one that was asked for
// if that tile isn't loaded.
pub data Sample { color: Color, level: Level }

pub data Sampler { table: Table, misses: Misses }

// Samples a position in the painted image. `texels` is all of the pool's tiles.
pub inline fn Sampler.sample(
  edit self,
  edit slots: Slots,
  texels: [u8],
  x: Size,
  y: Size,
  level: Level,
) -> Sample {
  best = @look_up(edit slots, x, y, level, samples: 1)
  found = best.level()
  color =
    filter.color_in_tile(@tile_in(texels, best), @table.layout.tile_size, x >> found, y >> found)
  Sample { color, level: found }
}

// Takes whole blocks of samples. Neighboring pixels mostly share a tile, so a block usually needs
// just one lookup.
pub simd fn Sampler.sample_blocks(
  edit self,
  edit slots: Slots,
  texels: [u8],
  us: [F64],
  vs: [F64],
  level: Level,
  edit rgba: [u8],
  edit levels: [u8],
) {
  require us.size % lanes == 0, vs.size == us.size
  require levels.size == us.size, rgba.size == us.size * texel_bytes

  tile_size = @table.layout.tile_size
  for at in 0..us.size by lanes {
    xs = block_filter.positions_of(us[at..at + lanes], @table.layout.width)
    ys = block_filter.positions_of(vs[at..at + lanes], @table.layout.height)
    edit block = rgba[at * texel_bytes..(at + lanes) * texel_bytes]
    if block_filter.share_a_tile(xs, ys, span: tile_size << level) {
      best = @look_up(edit slots, xs[0], ys[0], level, samples: lanes)
      block_filter.colors_in_tile(
        @tile_in(texels, best),
        tile_size,
        best.level(),
        xs,
        ys,
        edit block,
      )
      for k in 0..lanes { levels[at + k] = u8(best.level()) }
    } else {
      for k in 0..lanes {
        sample = @sample(edit slots, texels, xs[k], ys[k], level)
        sample.color.write(edit block, k)
        levels[at + k] = u8(sample.level)
      }
    }
  }
}

// Returns the best tile for a position, and records that some samples wanted it.
inline fn Sampler.look_up(
  edit self,
  edit slots: Slots,
  x: Size,
  y: Size,
  level: Level,
  samples: u32,
) -> Entry {
  index = @table.layout.index_at(level, x >> fraction_bits, y >> fraction_bits)
  best = @table.best(index)
  if best.level() != level { @misses.record(index, samples) }
  slots.count_use(best.slot(), samples)
  best
}

// Samples only read texels through this slice, so they can't reach another slot.
inline fn Sampler.tile_in(self, texels: [u8], entry: Entry) -> [u8] {
  from texels

  size = @table.layout.tile_bytes()
  texels[entry.slot() * size..(entry.slot() + 1) * size]
}
