// Times cutting, sampling and loading, on skins from 4 MB to 4 TB.

import random
import skins { Layout, Pool, Skin, Storage, Tile }

const slots = 256
const budget = 16

// The screen is a square of this many pixels a side.
const screen = 1024

// Makes up each tile as it's read, so that a skin can be larger than any disk here.
type Generated { shape: Layout }

Generated is Storage {
  fn layout(self) -> Layout { @shape }

  fn read_tile(edit self, tile: Tile, edit texels: [u8]) {
    texels.fill(u8.wrap(@shape.index_of(tile)))
  }
}

fn main() {
  time_cutting(32_768)
  Console.print("   side  ns a sample: screen  scattered   end_frame: mean  worst")
  for side in [1 << 10, 1 << 14, 1 << 17, 1 << 20] { time_pool(side) }
}

fn time_cutting(side: Int) {
  start = Clock.monotonic()
  var tiles = 0
  skins.cut(Layout(side, side), (y, edit row) => row.fill(u8.wrap(y)), (_, _) => { tiles += 1 })
  Console.print("cut {side} x {side} texels into {tiles} tiles in {Clock.monotonic() - start}\n")
}

// The camera zooms from the whole skin in to its finest level, and then drifts across it.
fn time_pool(side: Int) {
  var pool = Pool<Generated>.new(slots)
  skin = pool.add(Generated { shape: Layout(side, side) })
  frames = 120
  var drawing = 0s, loading = 0s, worst_loading = 0s, checksum = 0
  for frame in 0..frames {
    level = max((side / screen).bit_width() - 1 - frame / 8, 0)
    pixel = F64(1 << level) / F64(side)
    start = Clock.monotonic()
    checksum += draw(edit pool, skin, 0.5 + F64(frame - screen / 2) * pixel, pixel, level)
    drawn = Clock.monotonic()
    _ = pool.end_frame(budget)
    pause = Clock.monotonic() - drawn
    drawing += drawn - start
    loading += pause
    worst_loading = max(worst_loading, pause)
  }

  // Scattered samples are the worst case: nearly each one misses, and in a different tile.
  var rng = random.new(1)
  points = List.filled_by(screen * screen, _ => (rng.float(), rng.float()))
  var scattered = 0s
  for _ in 0..10 {
    start = Clock.monotonic()
    for (u, v) in points { checksum += total(pool.sample(skin, u, v)) }
    scattered += Clock.monotonic() - start
    _ = pool.end_frame(budget)
  }

  columns = [
    "{side}".pad_start(7),
    nanoseconds_each(drawing, frames * screen * screen).pad_start(21),
    nanoseconds_each(scattered, 10 * points.size).pad_start(11),
    "{(loading / frames).micros()}us".pad_start(18),
    "{worst_loading.micros()}us".pad_start(8),
  ]

  Console.print("{columns.join("")}   (checksum {checksum})")
}

fn draw(edit pool: Pool<Generated>, skin: Skin, corner: F64, pixel: F64, level: Int) -> Int {
  var checksum = 0
  for y in 0..screen {
    for x in 0..screen {
      checksum += total(pool.sample(skin, corner + F64(x) * pixel, corner + F64(y) * pixel, level))
    }
  }

  checksum
}

// Uses all of a sample, so that the compiler can't leave any of the work out.
fn total(sample: skins.Sample) -> Int {
  color = sample.color
  Int(color.r) + color.g + color.b + color.a + sample.level
}

fn nanoseconds_each(time: Duration, count: Int) -> Text {
  (time.float_seconds() * 1e9 / F64(count)).to_fixed(1)
}
