// Lemmas about the window's edges.

part of window

proof fn span_is_one_tile(position: Position, other: Position, tile_size: TileSize, level: Level) {
  spec span = span_of(tile_size, level)
  claim if 0 <= other - (position & -span) < span {
    tile_along(other >> fraction_bits, tile_size, level)
      == tile_along(position >> fraction_bits, tile_size, level)
  }

  bits = level + tile_size.trailing_zeros()
  prove span == 1 << (bits + 8)
  same_high_bits(position, other, bits)
  tiling.shift_finds_tile(position >> fraction_bits, tile_size, level)
}

proof fn same_high_bits(position: Position, other: Position, bits: Int) {
  require 0 <= bits <= 36
  claim if 0 <= other - (position & -(1 << (bits + 8))) < 1 << (bits + 8) {
    (other >> 8) >> bits == (position >> 8) >> bits
  }
}
