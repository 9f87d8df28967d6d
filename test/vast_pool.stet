// A run's blocks count the pool's texels in 32 bits, so a pool of over 17 GB is sampled singly.
// This makes pools on both sides of that limit. Only a few slots are written, so they take little
// memory.

import io
import skins { Color, Layout, Pool, SimulatedStorage }

fn main() {
  // The system refuses to reserve more than it has, even if that's never used.
  if memory_in_bytes() < 20_000_000_000 {
    reason = "it needs a machine with 20 GB"
    if Env.get("SKIP_FILE") is some(path) {
      io.save("{path}", reason)
    } else {
      Log.line("{reason}")
    }

    return
  }

  for slots in [252_154, 252_155, 270_000] { check_run(slots) }
}

// Returns 0 if the system doesn't say.
fn memory_in_bytes() -> Int {
  report = io.read_text("/proc/meminfo") catch io.Error { reason: :missing, .. } { return 0 }
  ["MemTotal:", kilobytes, ..] = report.words().list() else return 0
  (kilobytes.to_int() else 0) * 1024
}

fn check_run(slots: Int) {
  side = 256
  var pool = Pool<SimulatedStorage>.new(slots)
  skin = pool.add(SimulatedStorage.paint(Layout(side, 1), (x, _) => Color { r: u8(x), g: 1, b: 2 }))
  us = List.filled_by(side, x => (F64(x) + 0.5) / F64(side))
  var rgba = List.filled(side * 4, u8(0)), levels = List.filled(side, u8(0))
  for level in [1, 0] {
    pool.sample_all(skin, us, us, 0, edit rgba, edit levels)
    if levels.any(found => found != level) { panic("a run should get the finest loaded level") }
    _ = pool.end_frame(budget: 2)
  }

  for x in 0..side {
    if rgba[x * 4..x * 4 + 4] != [u8(x), 1, 2, 255] { panic("a texel should be as it was painted") }
  }
}
