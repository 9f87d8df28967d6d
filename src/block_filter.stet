// The vector version of filter.stet, which gives the same colors for a block of samples at a time.
//
// Each loop here stands for one or two instructions, so look at `stet asm` after any change.

part proofs/block_filter

import masks
import ./filter { channel_of, fraction_bits, one }
import ./tiling { Level, Side, TileSize, bordered_side, texel_bytes }

// This many samples are taken side by side.
pub const lanes = 16

pub type Row = [u32; lanes]

// A block counts the pool's texels in 32 bits, with room left for the largest tile.
pub const max_texels = (1 << 32) - (1 << 25)

pub type TileStart = Int where 0 <= it < max_texels

// Vectors convert floats to integers up to this in one step.
const max_converted = 1 << 30

pub inline fn positions_of(fractions: [F64], side: Side) -> Row {
  require fractions.size == lanes
  claim every k in 0..lanes {
    if converts_exactly(fractions[k], side) { result[k] == filter.position_of(fractions[k], side) }
  }

  end = F64(side * one)
  var positions = [u32(0); lanes]
  if side * one <= max_converted {
    for k in 0..lanes {
      scaled = (fractions[k] * end).to_int_clamped(0, max_converted)
      positions[k] = min(u32(scaled), u32(side * one - 1))
    }
  } else {
    for k in 0..lanes { positions[k] = position_in_long_side(fractions[k], end) }
  }

  positions
}

inline fn position_in_long_side(fraction: F64, end: F64) -> u32 {
  scaled = fraction * end
  after_start = if scaled > 0.0 { scaled } else { 0.0 }
  inside = if after_start < end - 1.0 { after_start } else { end - 1.0 }

  // Adding 2^52 leaves a whole number in a float's low bits, where a vector can read it.
  u32.wrap((inside.floor() + F64(1 << 52)).bits())
}

// The prover can't follow a float's bits, so for a side of over 2^22 texels, it's a condition of
// the claims that they give the right position.
pub spec fn converts_exactly(fraction: F64, side: Side) -> Bool {
  side * one <= max_converted
    or position_in_long_side(fraction, F64(side * one)) == filter.position_of(fraction, side)
}

pub proof fn converting_is_always_exact(fraction: F64, side: Side) {
  tested claim converts_exactly(fraction, side)
}

// Has a bit for each position that isn't in the same tile as x and y. `within_tile` has the low
// bits, which are all that positions in one tile can differ in.
pub inline fn outside_tile(xs: Row, ys: Row, x: u32, y: u32, within_tile: u32) -> u16 {
  claim if xs[0] == x and ys[0] == y { result.trailing_zeros() > 0 }
  claim every k in 0..result.trailing_zeros() {
    k < lanes and (xs[k] ^ x) <= within_tile and (ys[k] ^ y) <= within_tile
  }

  masks.bitmask_x16(k => ((xs[k] ^ x) | (ys[k] ^ y)) > within_tile)
}

// What a block's blend needs to know. An offset is the number in the pool of the top left one of a
// sample's four texels. Its details are the weight of the right column in byte 0, the tile's level
// in byte 1, and the weight of the lower row in byte 3.
pub data Spots { offsets: Row, details: Row }

// The offset and the details are those of the position x and y, in the tile of `level` at `start`.
pub spec fn is_spot(
  offset: u32,
  details: u32,
  start: Int,
  tile_size: TileSize,
  level: Level,
  x: u32,
  y: u32,
) -> Bool {
  opaque
  across = filter.in_stored_tile(x >> level, tile_size)
  down = filter.in_stored_tile(y >> level, tile_size)
  offset == start + down / 256 * (tile_size + 2) + across / 256
    and details % 256 == across % 256
    and details >> 24 == down % 256
    and level_of(details) == level
}

// The positions are in the painted image, and `level` is the tile's.
pub inline fn spots_in_tile(
  start: TileStart,
  tile_size: TileSize,
  level: Level,
  xs: Row,
  ys: Row,
) -> Spots {
  // No offset overflows its lane, so `max_texels` is low enough.
  claim never panics

  // Wherever the positions are, all four texels of each are in the stored tile.
  claim every offset in result.offsets {
    start <= offset
      and Int(offset) + (tile_size + 2) + 1 < start + (tile_size + 2) * (tile_size + 2)
  }

  claim every k in 0..lanes {
    is_spot(result.offsets[k], result.details[k], start, tile_size, level, xs[k], ys[k])
  }

  stride = u32(bordered_side(tile_size))
  within_tile = u32(tile_size * one - 1)
  var offsets = [u32(0); lanes], details = [u32(0); lanes]
  for k in 0..lanes {
    across = ((xs[k] >> level) & within_tile) + one / 2
    down = ((ys[k] >> level) & within_tile) + one / 2
    offsets[k] = u32(start) + (down >> fraction_bits) * stride + (across >> fraction_bits)
    details[k] = (across % one) | u32(level << 8) | (down <<% 24)
    proof lane_is_spot(start, tile_size, level, xs[k], ys[k])
  }

  Spots { offsets, details }
}

pub inline fn level_of(details: u32) -> u8 { u8.wrap(details >> 8) }

// One channel of the exact blend that an offset and its details stand for.
pub spec fn channel_at_spot(
  texels: [u8],
  stride: Int,
  offset: u32,
  details: u32,
  channel: Int,
) -> Int {
  opaque
  filter.exact_mix_at(texels, offset * 4 + channel, stride, details % 256, details >> 24)
}

// `texels` is the whole pool, `below` is the same from its second row on, and `last` is the largest
// offset that both have two texels at.
pub inline fn blend(
  texels: [u8],
  below: [u8],
  last: u32,
  offsets: [u32],
  details: [u32],
  edit rgba: [u8],
) {
  require offsets.size == lanes, details.size == lanes, rgba.size == lanes * texel_bytes
  require (Int(last) + 2) * texel_bytes <= below.size <= texels.size
  proved require below == texels[texels.size - below.size..],
    every offset in offsets { offset <= last }

  spec stride = texels.size - below.size
  claim every at in 0..lanes * 4 {
    rgba[at] == channel_at_spot(texels, stride, offsets[at / 4], details[at / 4], at % 4)
  }

  // This one test takes the place of a guard on each of the 32 reads.
  if masks.bitmask_x16(k => offsets[k] > last) != 0 { panic("a tile lies inside the pool") }

  var downs = [u8(0); lanes * 4], acrosses = [u32(0); lanes]
  for k in 0..lanes * 4 { downs[k] = u8.wrap(details[k / 4] >> (k % 4 * 8)) }
  for k in 0..lanes {
    acrosses[k] = (one - details[k] % one) | ((details[k] % one) << 16)
  }

  prove every k in 0..lanes { is_across(acrosses[k], details[k]) }

  // Two texels take 64 bits, so a vector holds half of the block.
  var halves = [[u32(0); lanes]; 2]
  for half in 0..2 {
    // Each half is right by itself, and what follows the loop only interleaves them.
    invariant every done in 0..half {
      is_blended_half(halves[done], done, texels, stride, offsets, details)
    }

    halves[half] = blend_half(texels, below, offsets, proof_only(details), downs, acrosses, half)
  }

  var pairs = [u16(0); lanes * 2]
  for k in 0..lanes * 2 { pairs[k] = u16(halves[k / 4 % 2][k / 8 * 4 + k % 4] >> 16) }
  proof pairs_are_in_order(pairs, halves, texels, stride, offsets, details)
  for k in 0..lanes * 2 { rgba.store_le16(k * 2, pairs[k] ^ 0x8080) }
}

// Each word of the result has two channels of a sample. `downs` and `acrosses` are the weights that
// are in `details`.
inline fn blend_half(
  texels: [u8],
  below: [u8],
  offsets: [u32],
  details: ProofOnly<List<u32>>,
  downs: [u8; lanes * 4],
  acrosses: Row,
  half: Int,
) -> Row {
  proved require 0 <= half < 2, offsets.size == lanes, details.size == lanes
  proved require below.size <= texels.size and below == texels[texels.size - below.size..]
  proved require every k in 0..lanes {
    (offsets[k] + 2) * texel_bytes <= below.size
      and downs[k * 4 + 3] == details[k] >> 24
      and is_across(acrosses[k], details[k])
  }

  claim is_blended_half(result, half, texels, texels.size - below.size, offsets, details)

  var upper = [u64(0); lanes / 2], lower = [u64(0); lanes / 2]
  for k in 0..lanes / 2 {
    at = Int(offsets[lane_of(half, k)]) * texel_bytes
    filter.prefetch_corner(texels, at, stride: texels.size - below.size, corner: k + half * 2)
    upper[k] = texels.load_le64(at)
    lower[k] = below.load_le64(at)
  }

  var down = [u16(0); lanes * 2], across = [i16(0); lanes * 2]
  for k in 0..lanes * 2 { down[k] = downs[lane_of(half, k / 4) * 4 + 3] }
  for k in 0..lanes * 2 {
    across[k] = i16.wrap(acrosses[lane_of(half, k / 4)] >> (k % 2 * 16))
  }

  // These say what the shuffles above have put in each lane.
  prove every k in 0..lanes / 2 {
    upper[k] == texels.load_le64(offsets[lane_of(half, k)] * 4)
      and lower[k] == below.load_le64(offsets[lane_of(half, k)] * 4)
  }

  prove every k in 0..lanes * 2 { down[k] == details[lane_of(half, k / 4)] >> 24 }
  prove every k in 0..lanes {
    across[2 * k + 1] == details[lane_of(half, k / 2)] % 256
      and across[2 * k] == 256 - across[2 * k + 1]
  }

  even = blend_channels(upper, lower, down, across, first: 0)
  odd = blend_channels(upper, lower, down, across, first: 1)
  var words = [u32(0); lanes]
  for k in 0..lanes {
    spec lane = lane_of(half, k / 2)
    proof pair_is_blended(texels, below, offsets[lane], details[lane], k % 2 * 2, even[k], odd[k])
    words[k] = (even[k] & 0x00ff_0000) | ((odd[k] <<% 8) & 0xff00_ffff)
  }

  words
}

// The halves take two lanes each in turn, so that a shuffle stays within 16 bytes.
inline fn lane_of(half: Int, k: Int) -> Int { k / 2 * 4 + half * 2 + k % 2 }

// Blends channels `first` and `first + 2` of half a block. Each answer is in byte 2 of its word,
// with its top bit flipped.
inline fn blend_channels(
  upper: [u64; lanes / 2],
  lower: [u64; lanes / 2],
  down: [u16; lanes * 2],
  across: [i16; lanes * 2],
  first: Int,
) -> Row {
  proved require 0 <= first < 2
  proved require every k in 0..lanes {
    down[2 * k] == down[2 * k + 1]
      and down[2 * k] < 256
      and 0 <= across[2 * k + 1] < 256
      and across[2 * k] == 256 - across[2 * k + 1]
  }

  claim every k in 0..lanes {
    channel_of(result[k]) == filter.exact_blend(
      upper[k / 2],
      lower[k / 2],
      across[2 * k + 1],
      down[2 * k],
      k % 2 * 2 + first,
    )
  }

  // A channel's left and right texels go side by side.
  var above = [u16(0); lanes * 2], below = [u16(0); lanes * 2], columns = [i16(0); lanes * 2]
  for k in 0..lanes * 2 {
    above[k] = u8.wrap(upper[k / 4] >> ((k % 2 * 4 + (k & 2) + first) * 8))
  }

  for k in 0..lanes * 2 {
    below[k] = u8.wrap(lower[k / 4] >> ((k % 2 * 4 + (k & 2) + first) * 8))
  }

  for k in 0..lanes * 2 { columns[k] = filter.mix_down(above[k], below[k], down[k]) }

  var sums = [u32(0); lanes]
  for k in 0..lanes {
    sums[k] =
      filter.mix_across(columns[2 * k], columns[2 * k + 1], across[2 * k], across[2 * k + 1])
  }

  prove every k in 0..lanes {
    channel_of(sums[k]) == filter.exact_blend(
      upper[k / 2],
      lower[k / 2],
      across[2 * k + 1],
      down[2 * k],
      k % 2 * 2 + first,
    )
  } by {
    channel = k % 2 * 2 + first
    prove above[2 * k] == filter.byte(upper[k / 2], channel)
      and above[2 * k + 1] == filter.byte(upper[k / 2], channel + 4)
    prove below[2 * k] == filter.byte(lower[k / 2], channel)
      and below[2 * k + 1] == filter.byte(lower[k / 2], channel + 4)
    filter.mixing_is_exact(
      above[2 * k],
      above[2 * k + 1],
      below[2 * k],
      below[2 * k + 1],
      across[2 * k + 1],
      down[2 * k],
    )
  }

  sums
}
