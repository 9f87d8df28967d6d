// The vector version of filter.stet, for a block of samples that are all in one tile. It gives the
// same colors, but works in 32 bits, which is slower for one sample and much faster for a block.

import ./filter { fraction_bits, one }
import ./tiling { Level, Side, TileSize, bordered_side, texel_bytes }

// This many samples are taken side by side.
pub const lanes = 16

pub type Positions = [u32; lanes]

pub inline fn positions_of(fractions: [F64], side: Side) -> Positions {
  require fractions.size == lanes

  end = F64(side * one)
  var positions = [u32(0); lanes]
  for k in 0..lanes {
    scaled = fractions[k] * end
    after_start = if scaled > 0.0 { scaled } else { 0.0 }
    inside = if after_start < end - 1.0 { after_start } else { end - 1.0 }

    // Adding 2^52 leaves a whole number in a float's low bits, where a vector can read it.
    positions[k] = u32.wrap((inside.floor() + F64(1 << 52)).bits())
  }

  positions
}

// `span` is how many texels of the painted image a tile covers each way, which is a power of two.
pub inline fn share_a_tile(xs: Positions, ys: Positions, span: Int) -> Bool {
  var differences: u32 = 0
  for k in 0..lanes { differences |= (xs[k] ^ xs[0]) | (ys[k] ^ ys[0]) }
  (differences >> fraction_bits) < span
}

// The positions are in the painted image, and `level` is the tile's.
pub inline fn colors_in_tile(
  tile: [u8],
  tile_size: TileSize,
  level: Level,
  xs: Positions,
  ys: Positions,
  edit rgba: [u8],
) {
  require rgba.size == lanes * texel_bytes

  stride = u32(bordered_side(tile_size) * texel_bytes)
  within_tile = u32(tile_size * one - 1)
  var across = [u32(0); lanes], down = [u32(0); lanes], offsets = [u32(0); lanes]
  for k in 0..lanes {
    across[k] = ((xs[k] >> level) & within_tile) + one / 2
    down[k] = ((ys[k] >> level) & within_tile) + one / 2
    offsets[k] = (down[k] >> fraction_bits) * stride + (across[k] >> fraction_bits) * texel_bytes
  }

  var upper = [u64(0); lanes], lower = [u64(0); lanes]
  for k in 0..lanes {
    upper[k] = tile.load_le64(offsets[k])
    lower[k] = tile.load_le64(Int(offsets[k]) + stride)
  }

  for k in 0..lanes {
    red_blue = blend_even_bytes(upper[k], lower[k], across[k] % one, down[k] % one)
    green_alpha = blend_even_bytes(upper[k] >> 8, lower[k] >> 8, across[k] % one, down[k] % one)
    rgba.store_le32(k * texel_bytes, red_blue | (green_alpha << 8))
  }
}

// Going down, two channels share a word. Going across, each needs 24 bits and has its own.
inline fn blend_even_bytes(upper: u64, lower: u64, across: u32, down: u32) -> u32 {
  mask: u32 = 0x00ff_00ff
  left = mix(u32.wrap(upper) & mask, u32.wrap(lower) & mask, down)
  right = mix(u32(upper >> 32) & mask, u32(lower >> 32) & mask, down)
  low = mix(left & 0xffff, right & 0xffff, across) +% 0x8000
  high = mix(left >> 16, right >> 16, across) +% 0x8000
  ((low >> 16) & 0xff) | (high & 0x00ff_0000)
}

// This is from * (256 - weight) + to * weight. The difference may wrap, but the sum undoes that.
inline fn mix(from: u32, to: u32, weight: u32) -> u32 {
  (from <<% fraction_bits) +% (to -% from) *% weight
}
