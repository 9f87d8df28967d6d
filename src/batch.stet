// Takes up to a few hundred samples in three passes: it works out their positions, then where their
// texels are, and then their colors. So a branch at a tile's edge never waits for a texel.

part proofs/batch

import ./block_filter { Spots, TileStart, channel_at_spot, converts_exactly, is_spot, lanes }
import ./filter { fraction_bits, one }
import ./tiling { Layout, Level, Side, TileSize, bordered_side, texel_bytes, tile_along }

pub const max_size = 512

// The offsets of a larger pool's texels wouldn't fit in a lane.
pub const max_pool_bytes = block_filter.max_texels * texel_bytes

// A batch has at least one whole block. Its last block may overlap the one before.
pub type BatchSize = Int where lanes <= it <= max_size

// The second pass starts a block at any sample, so it may run past the last.
type Column = [u32; max_size + lanes]

// The room that the passes work in. It's kept between calls only so that it needn't be cleared.
pub type Batch {
  pub readonly xs: Column,
  pub readonly ys: Column,
  pub readonly offsets: Column,
  pub readonly details: Column,
}

pub fn Batch.new() -> Batch {
  blank = [u32(0); max_size + lanes]
  Batch { xs: blank, ys: blank, offsets: blank, details: blank }
}

pub spec fn is_placed(position: u32, fraction: F64, side: Side) -> Bool {
  if converts_exactly(fraction, side) {
    position == filter.position_of(fraction, side)
  } else {
    true
  }
}

// It also starts to fetch `rgba`, so that the last pass won't wait to write there.
pub inline fn Batch.place(edit self, layout: Layout, us: [F64], vs: [F64], rgba: [u8]) {
  require lanes <= us.size <= max_size, vs.size == us.size
  claim every k in 0..us.size {
    is_placed(@xs[k], us[k], layout.width) and is_placed(@ys[k], vs[k], layout.height)
  }

  for start in 0..us.size by lanes {
    at = min(start, us.size - lanes)
    rgba.prefetch(at * texel_bytes)
    xs = block_filter.positions_of(us[at..at + lanes], layout.width)
    ys = block_filter.positions_of(vs[at..at + lanes], layout.height)
    for k in 0..lanes { @xs[at + k] = xs[k] }
    for k in 0..lanes { @ys[at + k] = ys[k] }
  }
}

// A sample's position in the painted image.
pub inline fn Batch.position(self, at: Size) -> (Size, Size) { (@xs[at], @ys[at]) }

// Two positions are in the same column of tiles at `level`, or the same row.
pub spec fn shares_tile(a: u32, b: u32, tile_size: TileSize, level: Level) -> Bool {
  opaque
  tile_along(a >> fraction_bits, tile_size, level)
    == tile_along(b >> fraction_bits, tile_size, level)
}

// Finds the texels of the samples from `first` on, for as long as they want the same tile at level
// `wanted`, and returns where they end. The tile that they get is at `start`, and is of level
// `found`.
pub inline fn Batch.follow_tile(
  edit self,
  first: Size,
  size: BatchSize,
  tile_size: TileSize,
  wanted: Level,
  found: Level,
  start: TileStart,
) -> Size {
  require first < size
  claim first < result <= size
  claim every k in 0..first {
    @offsets[k] == (old @offsets)[k] and @details[k] == (old @details)[k]
  }

  claim every k in first..result {
    shares_tile(@xs[k], @xs[first], tile_size, wanted)
      and shares_tile(@ys[k], @ys[first], tile_size, wanted)
      and is_spot(@offsets[k], @details[k], start, tile_size, found, @xs[k], @ys[k])
  }

  (x, y) = (@xs[first], @ys[first])
  within_tile = u32(min(((tile_size * one) << wanted) - 1, u32.max_value()))
  var at = first
  while at < size {
    decreases size - at

    invariant every k in first..min(at, size) {
      shares_tile(@xs[k], x, tile_size, wanted)
        and shares_tile(@ys[k], y, tile_size, wanted)
        and is_spot(@offsets[k], @details[k], start, tile_size, found, @xs[k], @ys[k])
    }

    var xs = [u32(0); lanes], ys = [u32(0); lanes]
    for k in 0..lanes { (xs[k], ys[k]) = (@xs[at + k], @ys[at + k]) }

    // What this writes for the samples beyond the tile is replaced when it's their turn.
    Spots { offsets, details } = block_filter.spots_in_tile(start, tile_size, found, xs, ys)
    for k in 0..lanes { @offsets[at + k] = offsets[k] }
    for k in 0..lanes { @details[at + k] = details[k] }

    outside = block_filter.outside_tile(xs, ys, x, y, within_tile)
    prove every k in at..at + outside.trailing_zeros() {
      shares_tile(@xs[k], x, tile_size, wanted)
        and shares_tile(@ys[k], y, tile_size, wanted)
        and is_spot(@offsets[k], @details[k], start, tile_size, found, @xs[k], @ys[k])
    } by {
      // It's the same reason across and down.
      low_bits_are_within_tile(xs[k - at], x, tile_size, wanted)
      low_bits_are_within_tile(ys[k - at], y, tile_size, wanted)
    }

    if outside != 0 { return min(at + outside.trailing_zeros(), size) }
    at += lanes
  }

  size
}

// The first `count` samples have the colors and the levels that their spots stand for.
pub spec fn Batch.is_blended(
  self,
  texels: [u8],
  stride: Int,
  rgba: [u8],
  levels: [u8],
  count: Int,
) -> Bool {
  count <= levels.size <= max_size
    and rgba.size == levels.size * 4
    and (every k in 0..count { levels[k] == block_filter.level_of(@details[k]) })
    and every at in 0..count * 4 {
      rgba[at] == channel_at_spot(texels, stride, @offsets[at / 4], @details[at / 4], at % 4)
    }
}

// `texels` is all of the pool's tiles.
pub inline fn Batch.blend(
  self,
  texels: [u8],
  tile_size: TileSize,
  edit rgba: [u8],
  edit levels: [u8],
) {
  spec stride = bordered_side(tile_size) * texel_bytes
  proved require levels.size <= max_size, rgba.size == levels.size * texel_bytes
  proved require every k in 0..levels.size {
    (@offsets[k] + 2) * texel_bytes + stride <= texels.size
  }

  claim @is_blended(texels, stride, rgba, levels, levels.size)

  below = texels[bordered_side(tile_size) * texel_bytes..]
  @blend_blocks(texels, below, u32(below.size / texel_bytes - 2), edit rgba, edit levels)
}

simd fn Batch.blend_blocks(
  self,
  texels: [u8],
  below: [u8],
  last: u32,
  edit rgba: [u8],
  edit levels: [u8],
) {
  require lanes <= levels.size <= max_size, rgba.size == levels.size * texel_bytes
  require (Int(last) + 2) * texel_bytes <= below.size <= texels.size
  proved require below == texels[texels.size - below.size..]
  proved require every k in 0..levels.size { @offsets[k] <= last }
  claim @is_blended(texels, texels.size - below.size, rgba, levels, levels.size)

  for start in 0..levels.size by lanes {
    // The last block may write some samples again, with the same answers.
    invariant @is_blended(texels, texels.size - below.size, rgba, levels, min(start, levels.size))

    at = min(start, levels.size - lanes)
    details = @details[at..at + lanes]
    edit block = rgba[at * texel_bytes..(at + lanes) * texel_bytes]
    block_filter.blend(texels, below, last, @offsets[at..at + lanes], details, edit block)
    for k in 0..lanes { levels[at + k] = block_filter.level_of(details[k]) }
  }
}
