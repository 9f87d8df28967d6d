// Reads a color from one stored tile, by blending the four nearest texels.

part proofs/filter

import ./colors { Word }
import ./tiling { Side, TileSize, bordered_side, texel_bytes, tile_bytes }

// Positions are fixed-point numbers, in 256ths of a texel.
pub const fraction_bits = 8
pub const one = 1 << fraction_bits

// Turns a fraction of a skin's side into a position that's inside the skin. NaN gives 0.
pub inline fn position_of(fraction: F64, side: Side) -> Size {
  (fraction * F64(side * one)).to_int_clamped(0, side * one - 1)
}

// x and y are measured from the top left of the tile's level, and the tile is the one they're in.
pub inline fn color_in_tile(tile: [u8], tile_size: TileSize, x: Size, y: Size) -> Word {
  require tile.size == tile_bytes(tile_size)

  // So every read is inside the tile, wherever the position is.
  claim never panics
  claim every channel in 0..4 {
    byte(result, channel) == exact_channel(tile, tile_size, x, y, channel)
  }

  at = first_texel(tile_size, x, y)
  proof {
    loads_bytes(tile, at)
    loads_bytes(tile, at + stride_of(tile_size))
  }

  blend(
    tile.load_le64(at),
    tile.load_le64(at + stride_of(tile_size)),
    right: u8.wrap(from_first_center(x, tile_size)),
    down: u8.wrap(from_first_center(y, tile_size)),
  )
}

// The bytes from one row of a stored tile to the next.
pub inline fn stride_of(tile_size: TileSize) -> Size { bordered_side(tile_size) * texel_bytes }

// Where the top left one of a position's four texels is in its stored tile, in bytes.
pub inline fn first_texel(tile_size: TileSize, x: Size, y: Size) -> Size {
  row = from_first_center(y, tile_size) >> fraction_bits
  column = from_first_center(x, tile_size) >> fraction_bits
  row * stride_of(tile_size) + column * texel_bytes
}

// Measures a position from the center of its tile's first stored texel, which is in the border.
inline fn from_first_center(position: Size, tile_size: TileSize) -> Size {
  // The texel there and the one after it both belong to the stored tile.
  claim (result >> fraction_bits) + 1 < tile_size + 2
  claim result == in_stored_tile(position, tile_size)

  (position & (tile_size * one - 1)) + one / 2
}

// `upper` and `lower` each hold two texels that are side by side, and `right` and `down` are the
// weights of the second column and the second row. Only the final answer is rounded.
pub inline fn blend(upper: u64, lower: u64, right: u8, down: u8) -> Word {
  // No channel spills into another.
  claim every channel in 0..4 {
    byte(result, channel) == exact_blend(upper, lower, right, down, channel)
  }

  // Each loop is over one vector of 16 bytes.
  var above = [u16(0); 8], below = [u16(0); 8], mixed = [i16(0); 8], columns = [i16(0); 8]
  for k in 0..8 { above[k] = u8.wrap(upper >> (k * 8)) }
  for k in 0..8 { below[k] = u8.wrap(lower >> (k * 8)) }
  downs = weights_of[down].down
  for k in 0..8 { mixed[k] = mix_down(above[k], below[k], downs[k]) }
  for k in 0..8 { columns[k] = mixed[k / 2 + k % 2 * 4] }

  weights = weights_of[right].across
  proof {
    weights_are_right(down)
    weights_are_right(right)
  }

  var sums = [u32(0); 4]
  for k in 0..4 {
    sums[k] = mix_across(columns[2 * k], columns[2 * k + 1], weights[2 * k], weights[2 * k + 1])
  }

  prove every k in 0..4 {
    channel_of(sums[k]) == exact_blend(upper, lower, right, down, k)
  } by {
    mixing_is_exact(above[k], above[k + 4], below[k], below[k + 4], right, down)
  }

  var bytes = [u8(0); 16], words = [u32(0); 4]
  for k in 0..16 { bytes[k] = u8.wrap(sums[k % 4] >> 16) ^ 0x80 }
  for k in 0..4 {
    words[k] = u32(bytes[4 * k])
      | (u32(bytes[4 * k + 1]) << 8)
      | (u32(bytes[4 * k + 2]) << 16)
      | (u32(bytes[4 * k + 3]) << 24)
  }

  words[0]
}

// A weight as `blend`'s vectors need it. Reading these is quicker than making them.
data Weights { across: [i16; 8], down: [u16; 8] }

const weights_of = every_weight()

fn every_weight() -> [Weights; one] {
  var all = [Weights { across: [0; 8], down: [0; 8] }; one]
  for weight, edit weights in all {
    weights.down = [u16(weight); 8]
    for k in 0..8 {
      weights.across[k] = i16(if k % 2 == 0 { one - weight } else { weight })
    }
  }

  all
}

// A frame's texels are too many for the processor's caches, and waiting for them takes longer than
// blending does. The next rows of pixels will want texels near this one, on whichever side the
// surface is turned to, so this starts to fetch those at one of four corners around it.
pub inline fn prefetch_corner(texels: [u8], at: Int, stride: Int, corner: Int) {
  across = (corner % 2 * 2 - 1) * 8 * texel_bytes
  down = (corner / 2 % 2 * 2 - 1) * 8 * stride
  texels.prefetch(at + down + across)
}

// Blends one channel of two texels that are one above the other, in 256ths. It adds 128, which
// rounds the final answer, and takes off 32768, because vectors multiply across with signs.
pub inline fn mix_down(upper: u16, lower: u16, down: u16) -> i16 {
  claim if upper < 256 and lower < 256 and down < 256 {
    result == Int(upper) * (256 - down) + Int(lower) * down + 128 - 32768
  }

  i16.wrap(upper *% (one -% down) +% lower *% down +% 0x8080)
}

// Blends two answers of `mix_down`. The channel is in byte 2, with its top bit flipped.
pub inline fn mix_across(left: i16, right: i16, left_weight: i16, right_weight: i16) -> u32 {
  u32.wrap(i32(left) * i32(left_weight) +% i32(right) * i32(right_weight))
}

// One channel of the color at x and y: the blend of the four nearest texels of this stored tile,
// which may be in its border. It depends on no bytes but the tile's own.
pub spec fn exact_channel(tile: [u8], tile_size: TileSize, x: Int, y: Int, channel: Int) -> Int {
  across = in_stored_tile(x, tile_size)
  down = in_stored_tile(y, tile_size)
  at = (down / 256 * (tile_size + 2) + across / 256) * 4 + channel
  exact_mix_at(tile, at, (tile_size + 2) * 4, across % 256, down % 256)
}

// A stored tile's first texel has its center half a texel before the tile's edge.
pub spec fn in_stored_tile(position: Int, tile_size: TileSize) -> Int {
  position % (tile_size * 256) + 128
}

pub spec fn exact_mix_at(bytes: [u8], at: Int, stride: Int, right: Int, down: Int) -> Int {
  exact_mix(
    bytes.get(at) else 0,
    bytes.get(at + 4) else 0,
    bytes.get(at + stride) else 0,
    bytes.get(at + stride + 4) else 0,
    right,
    down,
  )
}

pub spec fn exact_blend(upper: u64, lower: u64, right: Int, down: Int, channel: Int) -> Int {
  exact_mix(
    byte(upper, channel),
    byte(upper, channel + 4),
    byte(lower, channel),
    byte(lower, channel + 4),
    right,
    down,
  )
}

// The weights are in 256ths, and the answer is rounded to the nearest whole number.
pub spec fn exact_mix(
  upper_left: Int,
  upper_right: Int,
  lower_left: Int,
  lower_right: Int,
  right: Int,
  down: Int,
) -> Int {
  opaque
  left_column = upper_left * (256 - down) + lower_left * down
  right_column = upper_right * (256 - down) + lower_right * down
  (left_column * (256 - right) + right_column * right + 32768) / 65536
}

pub spec fn byte(word: u64, at: Int) -> Int {
  if 0 <= at < 8 { Int((word >> (8 * at)) & 255) } else { 0 }
}
