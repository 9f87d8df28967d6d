// Why a batch's spots give the right samples.

part of sampling

// The spot is that of x and y, in the tile that the table points at for them.
spec fn is_in_best_tile(
  table: Table,
  texels: [u8],
  level: Level,
  x: u32,
  y: u32,
  offset: u32,
  details: u32,
) -> Bool {
  opaque
  tile_size = table.layout.tile_size
  best = table.entry(table.layout.covering(level, x >> fraction_bits, y >> fraction_bits))
  start = best.slot() * (bordered_side(tile_size) * bordered_side(tile_size))
  (best.slot() + 1) * table.layout.tile_bytes() <= texels.size
    and block_filter.is_spot(offset, details, start, tile_size, best.level(), x, y)
}

proof fn spot_is_in_pool(
  table: Table,
  texels: [u8],
  level: Level,
  x: u32,
  y: u32,
  offset: u32,
  details: u32,
) {
  require is_in_best_tile(table, texels, level, x, y, offset, details)
  claim (offset + 2) * 4 + (table.layout.tile_size + 2) * 4 <= texels.size

  tile_size = table.layout.tile_size
  best = table.entry(table.layout.covering(level, x >> fraction_bits, y >> fraction_bits))
  start = best.slot() * (bordered_side(tile_size) * bordered_side(tile_size))
  unfold is_in_best_tile(table, texels, level, x, y, offset, details)
  prove start * 4 == best.slot() * table.layout.tile_bytes()
  block_filter.spot_is_in_tile(texels, offset, details, start, tile_size, best.level(), x, y)
}

proof fn spot_gives_right_sample(
  table: Table,
  texels: [u8],
  level: Level,
  x: u32,
  y: u32,
  offset: u32,
  details: u32,
  color: [u8; 4],
) {
  spec tile_size = table.layout.tile_size

  require is_in_best_tile(table, texels, level, x, y, offset, details)
  require level <= table.layout.coarsest,
    x < table.layout.width * 256,
    y < table.layout.height * 256
  require every channel in 0..4 {
    color[channel]
      == block_filter.channel_at_spot(texels, (tile_size + 2) * 4, offset, details, channel)
  }

  claim rules.is_right_at(table, texels, x, y, level, block_filter.level_of(details), color)

  best = table.entry(table.layout.covering(level, x >> fraction_bits, y >> fraction_bits))
  start = best.slot() * (bordered_side(tile_size) * bordered_side(tile_size))
  unfold is_in_best_tile(table, texels, level, x, y, offset, details)
  prove start * 4 == best.slot() * table.layout.tile_bytes()
  block_filter.spot_is_in_tile(texels, offset, details, start, tile_size, best.level(), x, y)
  unfold rules.bytes_in_slot(texels, tile_size, best.slot())
  rules.best_tile_is_right(table, texels, x, y, level, best, color)
}
