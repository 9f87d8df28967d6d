// Reads a color from one stored tile, by blending the four nearest texels.

import ./colors { Color }
import ./tiling { Side, TileSize, bordered_side, texel_bytes, tile_bytes }

// Positions are fixed-point numbers, in 256ths of a texel.
pub const fraction_bits = 8
pub const one = 1 << fraction_bits

// Turns a fraction of a skin's side into a position that's inside the skin. NaN gives 0.
pub inline fn position_of(fraction: F64, side: Side) -> Size {
  (fraction * F64(side * one)).to_int_clamped(0, side * one - 1)
}

// x and y are measured from the top left of the tile's level, and the tile is the one they're in.
pub inline fn color_in_tile(tile: [u8], tile_size: TileSize, x: Size, y: Size) -> Color {
  require tile.size == tile_bytes(tile_size)

  // So every read is inside the tile, wherever the position is.
  claim never panics

  across = from_first_center(x, tile_size)
  down = from_first_center(y, tile_size)
  stride = bordered_side(tile_size) * texel_bytes
  at = (down >> fraction_bits) * stride + (across >> fraction_bits) * texel_bytes
  blend(tile.load_le64(at), tile.load_le64(at + stride), u8.wrap(across), u8.wrap(down))
}

// Measures a position from the center of its tile's first stored texel, which is in the border.
inline fn from_first_center(position: Size, tile_size: TileSize) -> Size {
  // The texel there and the one after it both belong to the stored tile.
  claim (result >> fraction_bits) + 1 < tile_size + 2

  (position & (tile_size * one - 1)) + one / 2
}

// `upper` and `lower` each hold two texels that are side by side, and `right` and `down` are the
// weights of the second column and the second row. Only the final answer is rounded.
inline fn blend(upper: u64, lower: u64, right: u8, down: u8) -> Color {
  // No channel spills into another.
  tested claim every channel in 0..4 {
    result.bytes()[channel] == exact_blend(upper, lower, right, down, channel)
  }

  red_blue = blend_down(upper, lower, down)
  green_alpha = blend_down(upper >> 8, lower >> 8, down)
  Color {
    r: blend_across(red_blue, right),
    g: blend_across(green_alpha, right),
    b: blend_across(red_blue >> 16, right),
    a: blend_across(green_alpha >> 16, right),
  }
}

// Blends the four even bytes at once, into 16 bits each. A difference may borrow from the lane
// above it, but the sum pays that back.
inline fn blend_down(upper: u64, lower: u64, down: u8) -> u64 {
  even_bytes: u64 = 0x00ff_00ff_00ff_00ff
  start = upper & even_bytes
  (start << 8) +% ((lower & even_bytes) -% start) *% u64(down)
}

// Blends lanes 0 and 2. One multiplication leaves the sum of both products in the high half.
inline fn blend_across(lanes: u64, right: u8) -> u8 {
  weights = (u64(one - Int(right)) << 32) | u64(right)
  half: u64 = 1 << 47
  u8.wrap(((lanes & 0x0000_ffff_0000_ffff) *% weights +% half) >> 48)
}

// A frame's texels are too many for the processor's caches, and waiting for them takes longer than
// blending does. The next rows of pixels will want texels near this one, on whichever side the
// surface is turned to, so this starts to fetch those at one of four corners around it.
pub inline fn prefetch_corner(texels: [u8], at: Int, stride: Int, corner: Int) {
  across = (corner % 2 * 2 - 1) * 8 * texel_bytes
  down = (corner / 2 % 2 * 2 - 1) * 8 * stride
  texels.prefetch(at + down + across)
}

// Blends one channel of two texels that are one above the other, in 256ths. It adds 128, which
// rounds the final answer, and takes off 32768, because vectors multiply across with signs.
pub inline fn mix_down(upper: u16, lower: u16, down: u16) -> i16 {
  i16.wrap(upper *% (one -% down) +% lower *% down +% 0x8080)
}

// Blends two answers of `mix_down`. The channel is in byte 2, with its top bit flipped.
pub inline fn mix_across(left: i16, right: i16, left_weight: i16, right_weight: i16) -> u32 {
  u32.wrap(i32(left) * i32(left_weight) +% i32(right) * i32(right_weight))
}

spec fn exact_blend(upper: u64, lower: u64, right: Int, down: Int, channel: Int) -> Int {
  left_column = byte(upper, channel) * (256 - down) + byte(lower, channel) * down
  right_column = byte(upper, channel + 4) * (256 - down) + byte(lower, channel + 4) * down
  (left_column * (256 - right) + right_column * right + 32768) / 65536
}

spec fn byte(word: u64, at: Int) -> Int {
  if 0 <= at < 8 { Int((word >> (8 * at)) & 255) } else { 0 }
}
