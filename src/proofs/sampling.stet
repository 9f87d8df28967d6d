// Why a batch's spots give the right samples.

part of sampling

// What a batch has for one sample.
spec data Spot { x: u32, y: u32, offset: u32, details: u32 }

spec fn spot_of(batch: Batch, at: Int) -> Spot {
  require 0 <= at < max_size

  Spot { x: batch.xs[at], y: batch.ys[at], offset: batch.offsets[at], details: batch.details[at] }
}

// The offset and the details are those of the position, in the tile that the table points at for
// it.
spec fn is_in_best_tile(table: Table, texels: [u8], level: Level, spot: Spot) -> Bool {
  opaque
  tile_size = table.layout.tile_size
  best = table.entry(table.layout.covering(level, spot.x >> fraction_bits, spot.y >> fraction_bits))
  start = best.slot() * (bordered_side(tile_size) * bordered_side(tile_size))
  (best.slot() + 1) * table.layout.tile_bytes() <= texels.size
    and block_filter.is_spot(
      spot.offset,
      spot.details,
      start,
      tile_size,
      best.level(),
      spot.x,
      spot.y,
    )
}

proof fn spot_is_in_pool(table: Table, texels: [u8], level: Level, spot: Spot) {
  require is_in_best_tile(table, texels, level, spot)
  claim (spot.offset + 2) * 4 + (table.layout.tile_size + 2) * 4 <= texels.size

  tile_size = table.layout.tile_size
  best = table.entry(table.layout.covering(level, spot.x >> fraction_bits, spot.y >> fraction_bits))
  start = best.slot() * (bordered_side(tile_size) * bordered_side(tile_size))
  block_filter.spot_is_in_tile(
    texels,
    spot.offset,
    spot.details,
    start,
    tile_size,
    best.level(),
    spot.x,
    spot.y,
  )
}

proof fn spot_gives_right_sample(
  table: Table,
  texels: [u8],
  level: Level,
  spot: Spot,
  color: [u8; 4],
) {
  spec tile_size = table.layout.tile_size

  require is_in_best_tile(table, texels, level, spot)
  require level <= table.layout.coarsest,
    spot.x < table.layout.width * 256,
    spot.y < table.layout.height * 256
  require every channel in 0..4 {
    color[channel] == block_filter.channel_at_spot(
      texels,
      (tile_size + 2) * 4,
      spot.offset,
      spot.details,
      channel,
    )
  }

  claim rules.is_right_at(
    table,
    texels,
    spot.x,
    spot.y,
    level,
    block_filter.level_of(spot.details),
    color,
  )

  best = table.entry(table.layout.covering(level, spot.x >> fraction_bits, spot.y >> fraction_bits))
  start = best.slot() * (bordered_side(tile_size) * bordered_side(tile_size))
  block_filter.spot_is_in_tile(
    texels,
    spot.offset,
    spot.details,
    start,
    tile_size,
    best.level(),
    spot.x,
    spot.y,
  )
  rules.best_tile_is_right(table, texels, spot.x, spot.y, level, best, color)
}
