// A run's blocks count the pool's texels in 32 bits, so a pool of over 17 GB is sampled singly.
// This makes pools on both sides of that limit. Only a few slots are written, so they take little
// memory.

import io
import skins { Color, Layout, Pool, SimulatedStorage, Storage }
import /src/cache { Cache }

fn main() {
  // The system refuses to reserve more than it has, even if that's never used.
  if memory_in_bytes() < 20_000_000_000 {
    reason = "it needs a machine with 20 GB"
    if Env.get("SKIP_FILE") is some(path) {
      io.save("{path}", reason)
    } else {
      Log.line("{reason}")
    }

    return
  }

  for slots in [252_154, 252_155, 270_000] {
    check_run(slots)

    // The texels' numbers pass 2^31 in slot 127,070.
    for slot in [127_070, slots - 1] { check_slot(slots, slot) }
  }
}

// Returns 0 if the system doesn't say.
fn memory_in_bytes() -> Int {
  report = io.read_text("/proc/meminfo") catch io.Error { reason: :missing, .. } { return 0 }
  ["MemTotal:", kilobytes, ..] = report.words().list() else return 0
  (kilobytes.to_int() else 0) * 1024
}

fn check_run(slots: Int) {
  side = 256
  var pool = Pool<SimulatedStorage>.new(slots)
  skin = pool.add(SimulatedStorage.paint(Layout(side, 1), (x, _) => Color { r: u8(x), g: 1, b: 2 }))
  us = List.filled_by(side, x => (F64(x) + 0.5) / F64(side))
  var rgba = List.filled(side * 4, u8(0)), levels = List.filled(side, u8(0))
  for level in [1, 0] {
    pool.sample_all(skin, us, us, 0, edit rgba, edit levels)
    if levels.any(found => found != level) { panic("a run should get the finest loaded level") }
    _ = pool.end_frame(budget: 2)
  }

  for x in 0..side {
    if rgba[x * 4..x * 4 + 4] != [u8(x), 1, 2, 255] { panic("a texel should be as it was painted") }
  }
}

// A pool would only reach this slot once it had filled the others, so this goes to its cache.
fn check_slot(slots: Int, slot: Int) {
  side = 128
  layout = Layout(side, side)
  var storage = SimulatedStorage.paint(layout, (x, y) => Color { r: u8(x), g: u8(y), b: 2 })
  var tile = List.filled(layout.tile_bytes(), u8(0))
  storage.read_tile(layout.tile_at(0), edit tile)

  var held = Cache(slots, side)
  held.add(layout, held.victims()[slot].slot, tile)
  us = List.filled_by(side, x => (F64(x) + 0.5) / F64(side))
  var rgba = List.filled(side * 4, u8(0)), levels = List.filled(side, u8(0))
  held.sample_all(0, us, us, 0, edit rgba, edit levels)
  for x in 0..side {
    painted = [u8(x), u8(x), 2, 255]
    if rgba[x * 4..x * 4 + 4] != painted
        or held.sample(0, us[x], us[x], 0).color.bytes() != painted {
      panic("a texel in slot {slot} should be as it was painted")
    }
  }
}
