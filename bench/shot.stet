// Times a studio's preview of one shot: twelve skins in one pool, for 240 frames of 1920 x 1080.
//
// It prints a checksum of every pixel, level and frame's report, so that two builds can be
// compared. The times go to the log. They include working out each pixel's u and v.

import math { tau }
import random
import skins { Color, Layout, Pool, SimulatedStorage, Skin, Storage, Tile }
import /support/programs { timed }

const slots = 1024
const budget = 16
const frames = 240
const frames_a_view = 60
const screen_width = 1920
const screen_height = 1080
const creatures_a_view = 4
const shortest_run = 20
const longest_run = 400

// A surface turns by twice this many radians from one pixel to the next.
const curvature = 0.0004

const painted_side = 16_384

const made_up_sizes = [
  (8192, 8192),
  (131_072, 131_072),
  (65_536, 32_768),
  (100_000, 60_000),
  (12_000, 9000),
  (32_768, 32_768),
  (131_072, 16_384),
  (20_000, 50_000),
  (65_536, 65_536),
  (8192, 24_576),
  (90_001, 77_777),
]

type Source = painted(SimulatedStorage) | made_up(Layout)

Source is Storage {
  fn layout(self) -> Layout {
    match self {
      :painted(storage) => storage.layout()
      :made_up(layout) => layout
    }
  }

  fn read_tile(edit self, tile: Tile, edit texels: [u8]) {
    match edit self {
      :painted(storage) => storage.read_tile(tile, edit texels)
      :made_up(layout) => make_up(u32.wrap(layout.index_of(tile)), edit texels)
    }
  }
}

fn make_up(seed: u32, edit texels: [u8]) {
  var noise = seed *% 0x85eb_ca6b
  for at in 0..texels.size / 4 {
    texels.store_le32(at * 4, noise)
    noise +%= 0x9e37_79b9
  }
}

fn painted_color(x: Int, y: Int) -> Color {
  Color { r: u8.wrap(x ^ y), g: u8.wrap(x * 3 + y), b: u8.wrap((x >> 4) * (y >> 3)) }
}

// A strip of the screen from top to bottom, in which one creature is seen at one level. u and v
// are the point of its skin at the strip's center.
data Strip {
  skin: Skin,
  left: Int,
  width: Int,
  u: F64,
  v: F64,

  // The cosine and the sine of the angle that the surface is turned by.
  turn: (F64, F64),
  texels_a_pixel: F64,
}

// The creatures stand side by side, and each of a creature's strips is at another distance.
fn view(number: Int, creatures: [Skin]) -> List<Strip> {
  var rng = random.new(number), strips = List<Strip>(), left = 0
  while left < screen_width {
    room = screen_width - left
    width = if room <= longest_run {
      room
    } else {
      shortest_run + rng.below(min(longest_run, room - shortest_run) - shortest_run + 1)
    }

    creature = left * creatures_a_view / screen_width
    angle = tau * rng.float()
    strips.push(Strip {
      skin: creatures[if creature == 0 { 0 } else { (number * 3 + creature) % 11 + 1 }],
      left,
      width,
      u: 0.35 + 0.3 * rng.float(),
      v: 0.35 + 0.3 * rng.float(),
      turn: (angle.cos(), angle.sin()),
      texels_a_pixel: F64(1 << (strips.size % 3)) * (1.0 + 0.5 * rng.float()),
    })

    left += width
  }

  strips
}

// A coordinate along a run of pixels.
data Curve { start: F64, step: F64, bend: F64 }

fn Curve.at(self, pixel: F64) -> F64 { @start + pixel * (@step + pixel * @bend) }

// Returns u and v along one row of a strip, and the level that suits it. The camera has panned and
// zoomed for `age` frames.
fn Strip.run(self, layout: Layout, age: Int, row: Int) -> (Curve, Curve, Int) {
  scale = @texels_a_pixel * (1.0 + F64(age) / 100.0)
  du = scale / F64(layout.width)
  dv = scale / F64(layout.height)
  x = F64(age * 3 - @width / 2)
  y = F64(age + row - screen_height / 2)
  (cos, sin) = @turn
  u = Curve { start: @u + (x * cos - y * sin) * du, step: cos * du, bend: -sin * du * curvature }
  v = Curve { start: @v + (x * sin + y * cos) * dv, step: sin * dv, bend: cos * dv * curvature }
  (u, v, layout.level_for(du, dv))
}

type Screen {
  rgba: List<u8> = List.filled(screen_width * screen_height * 4, u8(0)),
  levels: List<u8> = List.filled(screen_width * screen_height, u8(0)),
}

fn draw_in_runs(edit pool: Pool<Source>, strips: [Strip], age: Int, edit screen: Screen) {
  pixels = List.filled_by(longest_run, k => F64(k))
  var us = List.filled(longest_run, 0.0), vs = List.filled(longest_run, 0.0)
  for row in 0..screen_height {
    for strip in strips {
      (u, v, level) = strip.run(pool.layout(strip.skin), age, row)
      size = strip.width
      trace_curve(u, pixels[..size], edit us[..size])
      trace_curve(v, pixels[..size], edit vs[..size])
      at = row * screen_width + strip.left
      pool.sample_all(
        strip.skin,
        us[..size],
        vs[..size],
        level,
        edit screen.rgba[at * 4..(at + size) * 4],
        edit screen.levels[at..at + size],
      )
    }
  }
}

simd fn trace_curve(curve: Curve, pixels: [F64], edit values: [F64]) {
  require values.size == pixels.size

  for k in 0..pixels.size { values[k] = curve.at(pixels[k]) }
}

fn draw_singly(edit pool: Pool<Source>, strips: [Strip], age: Int, edit screen: Screen) {
  for row in 0..screen_height {
    for strip in strips {
      (u, v, level) = strip.run(pool.layout(strip.skin), age, row)
      at = row * screen_width + strip.left
      edit rgba = screen.rgba[at * 4..(at + strip.width) * 4]
      edit levels = screen.levels[at..at + strip.width]
      for k in 0..strip.width {
        sample = pool.sample(strip.skin, u.at(F64(k)), v.at(F64(k)), level)
        sample.color.write(edit rgba, k)
        levels[k] = u8(sample.level)
      }
    }
  }
}

fn main() {
  var in_runs = 0s, singly = 0s, loading = 0s
  start = Clock.monotonic()
  painted = SimulatedStorage.paint(Layout(painted_side, painted_side), painted_color)
  cutting = Clock.monotonic() - start

  var pool = Pool<Source>.new(slots), creatures: List<Skin> = [pool.add(:painted(painted))]
  for (width, height) in made_up_sizes { creatures.push(pool.add(:made_up(Layout(width, height)))) }
  adding = Clock.monotonic() - start - cutting

  var screen = Screen {}, checksum: u64 = 0, missing = 0, loaded = 0
  for frame in 0..frames {
    strips = view(frame / frames_a_view, creatures)
    age = frame % frames_a_view
    if frame % 4 == 3 {
      singly += timed(() => draw_singly(edit pool, strips, age, edit screen))
    } else {
      in_runs += timed(() => draw_in_runs(edit pool, strips, age, edit screen))
    }

    loading += timed(() => {
      report = pool.end_frame(budget)
      missing += report.missing
      loaded += report.loaded
    })

    checksum = hash(hash(checksum, screen.rgba), screen.levels)
  }

  Console.print("checksum {checksum}, {missing} tiles missing, {loaded} loaded")
  total = cutting + adding + in_runs + singly + loading
  Log.line("cut {cutting.ms()}, add {adding.ms()}, runs {in_runs.ms()}, singly {singly.ms()}")
  Log.line("end_frame {loading.ms()}, total {total.ms()} ms")
}

fn hash(seed: u64, bytes: [u8]) -> u64 {
  var sum = seed, sum_of_sums: u64 = 0
  for at in 0..bytes.size / 8 {
    sum +%= bytes.load_le64(at * 8)
    sum_of_sums +%= sum
  }

  (sum ^ sum_of_sums.rotate_left(31)) *% 0x9e37_79b9_7f4a_7c15
}
