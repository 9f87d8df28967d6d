// Keeps one level's tiles in as few bytes as can be done at the speed of memory. A tile has no
// border here, and nothing beyond the skin's edge, and an opaque skin has no alpha.

import masks
import ./tiling { Side, TileSize, texel_bytes }

const color_bytes = 3

// This many texels are packed or unpacked at once.
const block = 16

pub type PackedLevel {
  width: Side,
  height: Side,
  tile_size: TileSize,

  // Red, green and blue, one tile after another.
  colors: List<u8> = [],

  // 255 less each texel's alpha, in the same order. It ends with the last row of tiles that isn't
  // opaque.
  transparency: List<u8> = [],
}

pub fn PackedLevel.new(width: Side, height: Side, tile_size: TileSize) -> PackedLevel {
  PackedLevel { width, height, tile_size }
}

// The number of a texel in the order that they're kept in.
inline fn PackedLevel.number_of(self, x: Size, y: Size) -> Size {
  left = x & -@tile_size
  top = y & -@tile_size
  rows = min(@tile_size, @height - top)
  columns = min(@tile_size, @width - left)
  top * @width + left * rows + (y - top) * columns + (x - left)
}

// Shares out a row of RGBA bytes among its tiles. Each row is written just once.
pub simd fn PackedLevel.write_row(edit self, y: Size, rgba: [u8]) {
  require rgba.size == @width * texel_bytes, y < @height

  needed = min((y & -@tile_size) + @tile_size, @height) * @width
  grow(edit @colors, needed * color_bytes, final_size: @width * @height * color_bytes)
  for x in 0..@width by @tile_size {
    size = min(@tile_size, @width - x)
    at = @number_of(x, y)

    // The processor can't foresee the jump from one tile to the next.
    later = (at + 2 * @tile_size * @tile_size) * color_bytes
    for byte in 0..size * color_bytes by 64 { @colors.prefetch(later + byte) }

    part = rgba[x * texel_bytes..(x + size) * texel_bytes]
    is_opaque = pack(part, edit @colors[at * color_bytes..(at + size) * color_bytes])
    if not is_opaque {
      grow(edit @transparency, needed, final_size: @width * @height)
      pack_transparency(part, edit @transparency[at..at + size])
    }
  }
}

// Fills `rgba` with the texels of row y from `start` on, which may be in several tiles.
pub simd fn PackedLevel.read_span(self, start: Size, y: Size, edit rgba: [u8]) {
  require start + rgba.size / texel_bytes <= @width, y < @height

  var done = 0
  while done < rgba.size / texel_bytes {
    x = start + done
    size = min(@tile_size - (x & (@tile_size - 1)), rgba.size / texel_bytes - done)
    at = @number_of(x, y)
    edit part = rgba[done * texel_bytes..(done + size) * texel_bytes]
    unpack(@colors[at * color_bytes..(at + size) * color_bytes], edit part)
    if at < @transparency.size { unpack_transparency(@transparency[at..at + size], edit part) }
    done += size
  }
}

// A list that started as its final size in zeros would get small pages, which take three times as
// long to fill.
fn grow(edit bytes: List<u8>, size: Size, final_size: Size) {
  if bytes.is_empty() { bytes.reserve_exact(final_size) }
  bytes.grow_to(size, 0)
}

// Returns whether every texel is opaque.
inline fn pack(rgba: [u8], edit colors: [u8]) -> Bool {
  size = rgba.size / texel_bytes
  var common_bits = [u32.max_value(); block], x: Size = 0
  while x + block <= size {
    from = rgba[x * texel_bytes..(x + block) * texel_bytes]
    edit to = colors[x * color_bytes..(x + block) * color_bytes]
    for k in 0..block { common_bits[k] &= from.load_le32(k * texel_bytes) }

    // The first 48 bytes of this vector are the colors.
    var packed = [u8(0); 64]
    for k in 0..64 { packed[k] = from[(k / 3 * 4 + k % 3) % 64] }
    for k in 0..32 { to[k] = packed[k] }
    for k in 0..16 { to[32 + k] = packed[32 + k] }
    x += block
  }

  var is_opaque = masks.bitmask_x16(k => common_bits[k] < 0xff00_0000) == 0
  for at in x..size {
    for k in 0..color_bytes { colors[at * color_bytes + k] = rgba[at * texel_bytes + k] }
    if rgba[at * texel_bytes + 3] != 255 { is_opaque = false }
  }

  is_opaque
}

// Makes every texel opaque.
inline fn unpack(colors: [u8], edit rgba: [u8]) {
  size = rgba.size / texel_bytes
  var x: Size = 0
  while x + block <= size {
    from = colors[x * color_bytes..(x + block) * color_bytes]
    edit to = rgba[x * texel_bytes..(x + block) * texel_bytes]
    var unpacked = [u8(0); 64]
    for k in 0..64 {
      unpacked[k] = if k % 4 == 3 { 255 } else { from[k / 4 * 3 + k % 4] }
    }

    for k in 0..64 { to[k] = unpacked[k] }
    x += block
  }

  for at in x..size {
    for k in 0..color_bytes { rgba[at * texel_bytes + k] = colors[at * color_bytes + k] }
    rgba[at * texel_bytes + 3] = 255
  }
}

inline fn pack_transparency(rgba: [u8], edit transparency: [u8]) {
  require rgba.size == transparency.size * texel_bytes

  for x in 0..transparency.size { transparency[x] = ~u8(rgba.load_le32(x * texel_bytes) >> 24) }
}

// `rgba` starts opaque.
inline fn unpack_transparency(transparency: [u8], edit rgba: [u8]) {
  require rgba.size == transparency.size * texel_bytes

  for x, amount in transparency {
    rgba.store_le32(x * texel_bytes, rgba.load_le32(x * texel_bytes) ^ (u32(amount) << 24))
  }
}
