// Reads a color from one stored tile, by blending the four nearest texels.

import ./colors { Word }
import ./tiling { Side, TileSize, bordered_side, texel_bytes, tile_bytes }

// Positions are fixed-point numbers, in 256ths of a texel.
pub const fraction_bits = 8
pub const one = 1 << fraction_bits

// Turns a fraction of a skin's side into a position that's inside the skin. NaN gives 0.
pub inline fn position_of(fraction: F64, side: Side) -> Size {
  (fraction * F64(side * one)).to_int_clamped(0, side * one - 1)
}

// x and y are measured from the top left of the tile's level, and the tile is the one they're in.
pub inline fn color_in_tile(tile: [u8], tile_size: TileSize, x: Size, y: Size) -> Word {
  require tile.size == tile_bytes(tile_size)

  // So every read is inside the tile, wherever the position is.
  claim never panics

  at = first_texel(tile_size, x, y)
  blend(
    tile.load_le64(at),
    tile.load_le64(at + stride_of(tile_size)),
    right: u8.wrap(from_first_center(x, tile_size)),
    down: u8.wrap(from_first_center(y, tile_size)),
  )
}

// The bytes from one row of a stored tile to the next.
pub inline fn stride_of(tile_size: TileSize) -> Size { bordered_side(tile_size) * texel_bytes }

// Where the top left one of a position's four texels is in its stored tile, in bytes.
pub inline fn first_texel(tile_size: TileSize, x: Size, y: Size) -> Size {
  row = from_first_center(y, tile_size) >> fraction_bits
  column = from_first_center(x, tile_size) >> fraction_bits
  row * stride_of(tile_size) + column * texel_bytes
}

// Measures a position from the center of its tile's first stored texel, which is in the border.
inline fn from_first_center(position: Size, tile_size: TileSize) -> Size {
  // The texel there and the one after it both belong to the stored tile.
  claim (result >> fraction_bits) + 1 < tile_size + 2

  (position & (tile_size * one - 1)) + one / 2
}

// `upper` and `lower` each hold two texels that are side by side, and `right` and `down` are the
// weights of the second column and the second row. Only the final answer is rounded.
pub inline fn blend(upper: u64, lower: u64, right: u8, down: u8) -> Word {
  // No channel spills into another.
  tested claim every channel in 0..4 {
    byte(result, channel) == exact_blend(upper, lower, right, down, channel)
  }

  // Each loop is over one vector of 16 bytes.
  var above = [u16(0); 8], below = [u16(0); 8], mixed = [i16(0); 8], columns = [i16(0); 8]
  for k in 0..8 { above[k] = u8.wrap(upper >> (k * 8)) }
  for k in 0..8 { below[k] = u8.wrap(lower >> (k * 8)) }
  downs = weights_of[down].down
  for k in 0..8 { mixed[k] = mix_down(above[k], below[k], downs[k]) }
  for k in 0..8 { columns[k] = mixed[k / 2 + k % 2 * 4] }

  weights = weights_of[right].across
  var sums = [u32(0); 4]
  for k in 0..4 {
    sums[k] = mix_across(columns[2 * k], columns[2 * k + 1], weights[2 * k], weights[2 * k + 1])
  }

  var bytes = [u8(0); 16], words = [u32(0); 4]
  for k in 0..16 { bytes[k] = u8.wrap(sums[k % 4] >> 16) ^ 0x80 }
  for k in 0..4 {
    words[k] = u32(bytes[4 * k])
      | (u32(bytes[4 * k + 1]) << 8)
      | (u32(bytes[4 * k + 2]) << 16)
      | (u32(bytes[4 * k + 3]) << 24)
  }

  words[0]
}

// A weight as `blend`'s vectors need it. Reading these is quicker than making them.
data Weights { across: [i16; 8], down: [u16; 8] }

const weights_of = every_weight()

fn every_weight() -> [Weights; one] {
  var all = [Weights { across: [0; 8], down: [0; 8] }; one]
  for weight, edit weights in all {
    weights.down = [u16(weight); 8]
    for k in 0..8 {
      weights.across[k] = i16(if k % 2 == 0 { one - weight } else { weight })
    }
  }

  all
}

// A frame's texels are too many for the processor's caches, and waiting for them takes longer than
// blending does. The next rows of pixels will want texels near this one, on whichever side the
// surface is turned to, so this starts to fetch those at one of four corners around it.
pub inline fn prefetch_corner(texels: [u8], at: Int, stride: Int, corner: Int) {
  across = (corner % 2 * 2 - 1) * 8 * texel_bytes
  down = (corner / 2 % 2 * 2 - 1) * 8 * stride
  texels.prefetch(at + down + across)
}

// Blends one channel of two texels that are one above the other, in 256ths. It adds 128, which
// rounds the final answer, and takes off 32768, because vectors multiply across with signs.
pub inline fn mix_down(upper: u16, lower: u16, down: u16) -> i16 {
  i16.wrap(upper *% (one -% down) +% lower *% down +% 0x8080)
}

// Blends two answers of `mix_down`. The channel is in byte 2, with its top bit flipped.
pub inline fn mix_across(left: i16, right: i16, left_weight: i16, right_weight: i16) -> u32 {
  u32.wrap(i32(left) * i32(left_weight) +% i32(right) * i32(right_weight))
}

spec fn exact_blend(upper: u64, lower: u64, right: Int, down: Int, channel: Int) -> Int {
  left_column = byte(upper, channel) * (256 - down) + byte(lower, channel) * down
  right_column = byte(upper, channel + 4) * (256 - down) + byte(lower, channel + 4) * down
  (left_column * (256 - right) + right_column * right + 32768) / 65536
}

spec fn byte(word: u64, at: Int) -> Int {
  if 0 <= at < 8 { Int((word >> (8 * at)) & 255) } else { 0 }
}
