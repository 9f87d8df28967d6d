// Times cutting, sampling and loading, on skins from 4 MB to 4 TB.

import random
import skins { Layout, Pool, Skin, Storage, Tile }
import /support/programs { timed }

const slots = 256
const budget = 16

// The screen is a square of this many pixels a side.
const screen = 1024

// Makes up each tile as it's read, so that a skin can be larger than any disk here.
type Generated { shape: Layout }

Generated is Storage {
  fn layout(self) -> Layout { @shape }

  fn read_tile(edit self, tile: Tile, edit texels: [u8]) {
    texels.fill(u8.wrap(@shape.index_of(tile)))
  }
}

fn main() {
  time_cutting(32_768)
  Console.print("   side  ns a sample: in rows  singly  scattered  end_frame: mean    worst")
  for side in [1 << 10, 1 << 14, 1 << 17, 1 << 20] { time_pool(side) }
}

fn time_cutting(side: Int) {
  var tiles = 0
  time = timed(() => {
    skins.cut(Layout(side, side), (y, edit row) => row.fill(u8.wrap(y)), (_, _) => { tiles += 1 })
  })

  Console.print("cut {side} x {side} texels into {tiles} tiles in {time}\n")
}

// The camera zooms from the whole skin in to its finest level, while it drifts across it.
fn time_pool(side: Int) {
  var pool = Pool<Generated>.new(slots)
  skin = pool.add(Generated { shape: Layout(side, side) })
  var in_rows = List<Duration>(), singly = List<Duration>(), pauses = List<Duration>(), checksum = 0
  for frame in 0..120 {
    level = max((side / screen).bit_width() - 1 - frame / 8, 0)
    pixel = F64(1 << level) / F64(side)
    positions = List.filled_by(screen, x => 0.5 + F64(frame + x - screen / 2) * pixel)
    in_rows.push(timed(() => { checksum += draw_in_rows(edit pool, skin, positions, level) }))
    singly.push(timed(() => { checksum += draw_singly(edit pool, skin, positions, level) }))
    pauses.push(timed(() => { checksum += pool.end_frame(budget).loaded }))
  }

  // Scattered samples are the worst case: nearly each one misses, and in a different tile.
  var rng = random.new(1), scattered = List<Duration>()
  points = List.filled_by(screen * screen, _ => (rng.float(), rng.float()))
  for _ in 0..10 {
    scattered.push(timed(() => {
      for (u, v) in points { checksum += total(pool.sample(skin, u, v)) }
    }))

    _ = pool.end_frame(budget)
  }

  columns = [
    "{side}".pad_start(7),
    nanoseconds_a_pixel(in_rows).pad_start(22),
    nanoseconds_a_pixel(singly).pad_start(8),
    nanoseconds_a_pixel(scattered).pad_start(11),
    "{mean(pauses).micros()}us".pad_start(17),
    "{(pauses.max() else panic("there were frames")).micros()}us".pad_start(9),
  ]

  Console.print("{columns.join("")}  (checksum {checksum})")
}

fn draw_in_rows(edit pool: Pool<Generated>, skin: Skin, positions: [F64], level: Int) -> Int {
  var vs = List.filled(screen, 0.0), checksum = 0
  var rgba = List.filled(screen * 4, u8(0)), levels = List.filled(screen, u8(0))
  for v in positions {
    vs.fill(v)
    pool.sample_all(skin, positions, vs, level, edit rgba, edit levels)
    checksum += Int(rgba[0]) + levels[0]
  }

  checksum
}

fn draw_singly(edit pool: Pool<Generated>, skin: Skin, positions: [F64], level: Int) -> Int {
  var checksum = 0
  for v in positions {
    for u in positions { checksum += total(pool.sample(skin, u, v, level)) }
  }

  checksum
}

// Uses all of a sample, so that the compiler can't leave any of the work out.
fn total(sample: skins.Sample) -> Int {
  color = sample.color
  Int(color.r) + color.g + color.b + color.a + sample.level
}

fn mean(times: [Duration]) -> Duration {
  var sum = 0s
  for time in times { sum += time }
  sum / times.size
}

fn nanoseconds_a_pixel(frames: [Duration]) -> Text {
  (mean(frames).float_seconds() * 1e9 / F64(screen * screen)).to_fixed(1)
}
