// Lemmas about a block's lanes.

part of block_filter

// The weights of the left and the right column are side by side.
spec fn is_across(weights: u32, details: u32) -> Bool {
  i16.wrap(weights) == 256 - details % 256 and i16.wrap(weights >> 16) == details % 256
}

// Bytes 2 and 3 of `word` are channels `first` and `first + 1`, with their top bits flipped.
spec fn is_blended_pair(
  word: u32,
  texels: [u8],
  stride: Int,
  offset: u32,
  details: u32,
  first: Int,
) -> Bool {
  opaque
  channel_of(word) == channel_at_spot(texels, stride, offset, details, first)
    and channel_of(word >> 8) == channel_at_spot(texels, stride, offset, details, first + 1)
}

spec fn is_blended_half(
  words: Row,
  half: Int,
  texels: [u8],
  stride: Int,
  offsets: [u32],
  details: [u32],
) -> Bool {
  0 <= half < 2 and offsets.size == lanes and details.size == lanes and every k in 0..lanes {
    lane = lane_of(half, k / 2)
    is_blended_pair(words[k], texels, stride, offsets[lane], details[lane], k % 2 * 2)
  }
}

proof fn pair_is_blended(
  texels: [u8],
  below: [u8],
  offset: u32,
  details: u32,
  first: Int,
  even: u32,
  odd: u32,
) {
  require (offset + 2) * 4 <= below.size <= texels.size, first == 0 or first == 2
  require below == texels[texels.size - below.size..]

  spec upper = texels.load_le64(offset * 4)
  spec lower = below.load_le64(offset * 4)

  require channel_of(even) == filter.exact_blend(upper, lower, details % 256, details >> 24, first)
  require channel_of(odd)
    == filter.exact_blend(upper, lower, details % 256, details >> 24, first + 1)

  claim is_blended_pair(
    (even & 0x00ff_0000) | ((odd <<% 8) & 0xff00_ffff),
    texels,
    texels.size - below.size,
    offset,
    details,
    first,
  )

  word = (even & 0x00ff_0000) | ((odd <<% 8) & 0xff00_ffff)
  prove channel_of(word) == channel_of(even) and channel_of(word >> 8) == channel_of(odd) by bits
}

proof fn pair_has_channels(word: u32) {
  claim u8.wrap(u16(word >> 16) ^ 0x8080) == channel_of(word)
  claim (u16(word >> 16) ^ 0x8080) >> 8 == channel_of(word >> 8)
}

proof fn pairs_are_in_order(
  pairs: [u16; lanes * 2],
  halves: [Row; 2],
  texels: [u8],
  stride: Int,
  offsets: [u32],
  details: [u32],
) {
  require offsets.size == lanes, details.size == lanes
  require every half in 0..2 {
    is_blended_half(halves[half], half, texels, stride, offsets, details)
  }

  require every k in 0..lanes * 2 { pairs[k] == halves[k / 4 % 2][k / 8 * 4 + k % 4] >> 16 }
  claim every k in 0..lanes * 2 {
    u8.wrap(pairs[k] ^ 0x8080)
        == channel_at_spot(texels, stride, offsets[k / 2], details[k / 2], k % 2 * 2)
      and (pairs[k] ^ 0x8080) >> 8
        == channel_at_spot(texels, stride, offsets[k / 2], details[k / 2], k % 2 * 2 + 1)
  } by {
    half = k / 4 % 2
    at = k / 8 * 4 + k % 4
    prove is_blended_half(halves[half], half, texels, stride, offsets, details)
    prove is_blended_pair(
      halves[half][at],
      texels,
      stride,
      offsets[k / 2],
      details[k / 2],
      k % 2 * 2,
    )
    pair_has_channels(halves[half][at])
  }
}

proof fn lane_is_spot(start: TileStart, tile_size: TileSize, level: Level, x: u32, y: u32) {
  spec across = ((x >> level) & u32(tile_size * one - 1)) + 128
  spec down = ((y >> level) & u32(tile_size * one - 1)) + 128
  claim every offset: u32 {
    if offset == start + (down >> 8) * (tile_size + 2) + (across >> 8) {
      is_spot(
        offset,
        u32(across % one) | u32(level << 8) | (u32(down) <<% 24),
        start,
        tile_size,
        level,
        x,
        y,
      )
    }
  } by {
    mask_is_remainder(x >> level, tile_size)
    details_hold_each_part(u32(across), u32(down), level)
  }
}

proof fn details_hold_each_part(across: u32, down: u32, level: Level) {
  spec details = u32(across % one) | u32(level << 8) | (down <<% 24)
  claim details % 256 == across % 256
    and details >> 24 == down % 256
    and level_of(details) == level by bits
}

proof fn mask_is_remainder(position: u32, tile_size: TileSize) {
  claim (position & u32(tile_size * one - 1)) + 128 == filter.in_stored_tile(position, tile_size)
}

// A spot's four texels are in its tile, and are the ones that a single sample would blend.
pub proof fn spot_is_in_tile(
  texels: [u8],
  offset: u32,
  details: u32,
  start: Int,
  tile_size: TileSize,
  level: Level,
  x: u32,
  y: u32,
) {
  spec size = tiling.tile_bytes(tile_size)
  spec stride = (tile_size + 2) * 4

  require is_spot(offset, details, start, tile_size, level, x, y),
    0 <= start,
    start * 4 + size <= texels.size

  claim level_of(details) == level and (offset + 2) * 4 + stride <= start * 4 + size
  claim every channel in 0..4 {
    channel_at_spot(texels, stride, offset, details, channel) == filter.exact_channel(
      texels[start * 4..start * 4 + size],
      tile_size,
      x >> level,
      y >> level,
      channel,
    )
  }
}
