// Why positions that differ only in their low bits are in one tile.

part of batch

proof fn low_bits_are_within_tile(a: u32, b: u32, tile_size: TileSize, level: Level) {
  require a ^ b <= min(((tile_size * one) << level) - 1, u32.max_value())
  claim shares_tile(a, b, tile_size, level)

  bits = level + tile_size.trailing_zeros()
  prove (tile_size * one) << level == 1 << (bits + 8)
  high_bits_agree(a, b, bits)
  tiling.shift_finds_tile(a >> fraction_bits, tile_size, level)
}

proof fn high_bits_agree(a: u32, b: u32, bits: Int) {
  require 0 <= bits <= 36, a ^ b < 1 << (bits + 8)
  claim (Int(a) >> 8) >> bits == (Int(b) >> 8) >> bits by bits
}
