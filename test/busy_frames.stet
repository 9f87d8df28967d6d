// Ends large frames gradually in the built code, and checks their blur and how long they take.

import random
import skins { Layout, Pool, Skin }
import /support/blank { Blank }
import /support/programs { check }

// A script shares the machine with the others, so only the quickest of a few tries is judged.
const tries = 3

fn main() {
  for is_zoomed in [false, true] {
    pauses = List.filled_by(tries, _ => end_scattered_frame(is_zoomed))
    Console.print("100,000 missing tiles: {pauses}")
    check(pauses.any(pause => pause <= 2s), "100,000 missing tiles should take at most 2 s")
  }

  pauses = pan().sorted()
  Console.print("1080p: {pauses[pauses.size / 2]}")
  check(pauses[pauses.size / 2] <= 2ms, "a 1080p frame should take at most 2 ms")
}

// If `is_zoomed`, the pool starts full of busy tiles that are a level too coarse. No slot is cheap
// then, so each read has to search for a tile that's worth the slot of the one that it replaces.
fn end_scattered_frame(is_zoomed: Bool) -> Duration {
  var pool = Pool<Blank>.new(slots: 4096, tile_size: 4), rng = random.new(1)
  skin = pool.add(Blank { shape: Layout(4096, 4096, tile_size: 4) })
  var view = List.filled_by(106_000, _ => (rng.float(), rng.float()))
  if is_zoomed {
    busy = List.filled_by(4200, _ => (rng.float(), rng.float()))
    _ = blur(edit pool, skin, busy, level: 1)
    _ = pool.end_frame(budget: 4096)
    for point in busy { view.grow_by(200, point) }
  }

  before = blur(edit pool, skin, view, level: 0)
  start = Clock.monotonic()
  report = pool.end_frame(budget: 1000, gradually: true)
  pause = Clock.monotonic() - start
  check(report.missing >= 100_000 and report.loaded == 1000, "the whole budget should be used")
  check(blur(edit pool, skin, view, level: 0) <= before - 1000, "each tile should lessen the blur")
  pause
}

fn blur(edit pool: Pool<Blank>, skin: Skin, view: [(F64, F64)], level: Int) -> Int {
  var total = 0
  for (u, v) in view { total += pool.sample(skin, u, v, level).level - level }
  total
}

// Returns how long each frame took to end. It samples every eighth pixel each way.
fn pan() -> List<Duration> {
  var pool = Pool<Blank>.new(slots: 1024)
  skin = pool.add(Blank { shape: Layout(65_536, 65_536) })
  pixel = 1.5 / 65_536.0
  List.filled_by(100, frame => {
    for y in 0..1080 by 8 {
      for x in 0..1920 by 8 {
        _ = pool.sample(skin, F64(frame * 128 + x) * pixel, F64(y) * pixel)
      }
    }

    start = Clock.monotonic()
    check(pool.end_frame(budget: 8, gradually: true).loaded == 8, "a pan should use its budget")
    Clock.monotonic() - start
  })
}
