// Runs the built code, with its real vector instructions, on large skins and at the limits.

import random
import skins { Color, Layout, Pool, Sample, SimulatedStorage, Skin, Storage, Tile }
import /support/programs { check }

fn main() {
  check_painted_skin()
  for is_opaque in [true, false] { check_storage_matches_cut(is_opaque) }
  longest = 1 << 24
  check_far_corner(Layout(1 << 18, 1 << 18))
  check_far_corner(Layout(1 << 20, 1 << 20))

  // This has just the 2^28 tiles that a pool allows.
  check_far_corner(Layout(393_215 * 4, 512 * 4, tile_size: 4))
  check_far_corner(Layout(longest, 1000))
  check_far_corner(Layout(1, longest, tile_size: 16))
  check_far_corner(Layout(longest, longest / 8, tile_size: 4096))
}

// No two texels of the painted skin are alike.
fn numbered(x: Int, y: Int) -> Color {
  Color { r: u8.wrap(x), g: u8(x >> 8), b: u8.wrap(y), a: u8(y >> 8) }
}

// Every texel of a 134 MB skin comes back through a pool of 5 MB, one row of tiles after another.
fn check_painted_skin() {
  (width, height) = (8191, 4099)
  var pool = Pool<SimulatedStorage>.new(slots: 70)
  skin = pool.add(SimulatedStorage.paint(Layout(width, height), numbered))

  // Each position is a hair past a texel's center, so that rounding can't take it to the one
  // before.
  us = List.filled_by(width, x => (F64(x) + 0.501) / F64(width))
  var rgba = List.filled(width * 4, u8(0)), levels = List.filled(width, u8(0))
  for y in 0..height {
    vs = List.filled(width, (F64(y) + 0.501) / F64(height))
    loop {
      pool.sample_all(skin, us, vs, 0, edit rgba, edit levels)
      reads_before = pool.storage(skin).reads
      report = pool.end_frame(budget: 20)
      reads = pool.storage(skin).reads - reads_before
      check(
        reads == min(report.missing, 20),
        "a frame should load what's missing, up to its budget",
      )
      if report.missing == 0 { break }
    }

    for x in 0..width {
      check(rgba[x * 4..x * 4 + 4] == numbered(x, y).bytes(), "a texel should be as it was painted")
      check(levels[x] == 0, "a loaded texel should come from level 0")
    }
  }

  check(pool.storage(skin).reads == 1 + 64 * 33, "each tile should be read once")
}

// The simulated storage packs its tiles, and has to give back just what `cut` makes, at every
// level.
fn check_storage_matches_cut(is_opaque: Bool) {
  layout = Layout(4099, 2053)
  var storage = SimulatedStorage.paint(layout, (x, y) => speckled(x, y, is_opaque))
  var stored = List.filled(layout.tile_bytes(), u8(0))
  skins.cut(
    layout,
    (y, edit row) => {
      for x in 0..layout.width { speckled(x, y, is_opaque).write(edit row, x) }
    },
    (tile, texels) => {
      storage.read_tile(tile, edit stored)
      check(stored == texels, "a stored tile should be as it was cut")
    },
  )

  check(storage.reads == layout.tile_count, "every tile should be compared")
}

fn speckled(x: Int, y: Int, is_opaque: Bool) -> Color {
  noise = (u32(x) *% 0x9e37_79b9 +% u32(y)) *% 0x85eb_ca6b
  alpha = if is_opaque or y % 700 > 100 { 255 } else { u8.wrap(noise >> 4) }
  Color { r: u8(noise >> 24), g: u8.wrap(noise >> 16), b: u8.wrap(noise >> 8), a: alpha }
}

// Makes up tiles whose red is their level, and whose other channels are noise.
type Generated { shape: Layout }

Generated is Storage {
  fn layout(self) -> Layout { @shape }

  fn read_tile(edit self, tile: Tile, edit texels: [u8]) {
    var noise = u32.wrap(@shape.index_of(tile))
    for at in 0..texels.size by 4 {
      noise = noise *% 1_664_525 +% 1_013_904_223
      texels.store_le32(at, (noise & 0xffff_ff00) | u32(tile.level))
    }
  }
}

// Zooms in on the bottom right corner, where positions and indexes are largest, a level a frame.
fn check_far_corner(layout: Layout) {
  var pool = Pool<Generated>.new(slots: 3, tile_size: layout.tile_size)
  skin = pool.add(Generated { shape: layout })
  for level in reverse 0..layout.coarsest {
    check(pool.sample(skin, 1.0, 1.0, level).level == level + 1, "it should fall back one level")
    check(pool.end_frame(budget: 1).loaded == 1, "the corner's tile should be loaded")
    check(pool.sample(skin, 1.0, 1.0, level).level == level, "the new tile should be used")
    check_rows_match_samples(edit pool, skin, level)
    _ = pool.end_frame(budget: 0)
  }

  check(pool.sample(skin, 0.0, 0.0).level == layout.coarsest, "the coarsest tile should remain")
  check_dropping(edit pool, skin)
}

// Drops the corner's two finest tiles, which the pool has, and then one that covers the most tiles.
fn check_dropping(edit pool: Pool<Generated>, skin: Skin) {
  coarsest = pool.layout(skin).coarsest
  for level in [0, 1] {
    grid = pool.layout(skin).grid(level)
    check(pool.sample(skin, 1.0, 1.0).level == level, "the finest that's left should be used")
    check(
      pool.drop(skin, Tile { level, column: grid.columns - 1, row: grid.rows - 1 }),
      "the corner's tile should be dropped",
    )
  }

  check(pool.sample(skin, 1.0, 1.0).level == coarsest, "the corner should fall back all the way")
  _ = pool.end_frame(budget: 0)
  _ = pool.sample(skin, 0.0, 0.0, level: coarsest - 1)
  _ = pool.end_frame(budget: 1)
  for level in [coarsest - 1, coarsest] {
    was_dropped = pool.drop(skin, Tile { level, column: 0, row: 0 })
    check(was_dropped == (level < coarsest), "any tile but the coarsest should be dropped")
    check(pool.sample(skin, 0.0, 0.0).level == coarsest, "the coarsest tile should be used")
  }

  report = pool.end_frame(budget: 9)
  check(report.missing == 1 and report.loaded == 2, "the stale tile should be read again")
}

fn check_rows_match_samples(edit pool: Pool<Generated>, skin: Skin, level: Int) {
  layout = pool.layout(skin)
  count = 1000
  var rng = random.new(level)

  // The first positions share the corner's tile, and the later ones stray further and further.
  reach = F64(layout.tile_size << level) * 3.0 / F64(count)
  us = List.filled_by(count, k => 1.0 - rng.float() * F64(k) * reach / F64(layout.width))
  vs = List.filled_by(count, k => 1.0 - rng.float() * F64(k) * reach / F64(layout.height))
  var rgba = List.filled(count * 4, u8(0)), levels = List.filled(count, u8(0))
  pool.sample_all(skin, us, vs, level, edit rgba, edit levels)
  for k in 0..count {
    Sample { color, level: found } = pool.sample(skin, us[k], vs[k], level)
    check(rgba[k * 4..k * 4 + 4] == color.bytes() and levels[k] == found, "both ways should agree")
    check(color.r == found, "a color should come from the level that's reported")
  }
}
