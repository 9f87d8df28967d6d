// Times gradual frames in a large, full pool, and after a long outage of storage. It needs 5 GB.

import random
import skins { FrameReport, Layout, Pool, Skin }
import /support/blank { Blank }
import /support/programs { check }

fn main() {
  check_zoom()
  check_scattered_view()
  check_outage()
}

// Each tile that's missed is only worth the slot of the one that covers it.
fn check_zoom() {
  var pool = Pool<Blank>.new(slots: 65_537)
  skin = pool.add(Blank { shape: Layout(131_072, 131_072) })
  sample_grid(edit pool, skin, side: 256, level: 1)
  _ = pool.end_frame(budget: 65_537)
  sample_grid(edit pool, skin, side: 256, level: 0)
  (report, pause) = end_frame(edit pool, budget: 65_536, gradually: true)
  Console.print("a zoom in a full pool: {pause}")
  check(report == FrameReport { missing: 65_536, loaded: 65_536 }, "each tile should take a read")
  check(pause <= 5s, "a zoom in a full pool should take at most 5 s")
}

fn check_scattered_view() {
  (_, ordinary) = end_scattered_frame(gradually: false)
  (report, gradual) = end_scattered_frame(gradually: true)
  Console.print("a scattered view: {gradual} for {report.loaded} reads, against {ordinary}")
  check(76_000 <= report.loaded <= 77_000, "a scattered view should take about 76,500 reads")
  check(gradual <= ordinary + 5s, "it should take at most 5 s longer than an ordinary frame")
}

fn end_scattered_frame(gradually: Bool) -> (FrameReport, Duration) {
  var pool = Pool<Blank>.new(slots: 65_536), rng = random.new(1)
  skin = pool.add(Blank { shape: Layout(131_072, 131_072) })
  for _ in 0..400_000 { _ = pool.sample(skin, rng.float(), rng.float()) }
  end_frame(edit pool, budget: 1_000_000, gradually)
}

// Each skin has one read fail in each frame of the outage.
fn check_outage() {
  outage = 1100
  var pool = Pool<Blank>.new(slots: 204_800, tile_size: 16), handles = List<Skin>()
  for _ in 0..100 {
    handles.push(pool.add(Blank { shape: Layout(512, 512, 16), outage }))
  }

  for _ in 0..outage {
    for skin in handles { sample_grid(edit pool, skin, side: 32, level: 0) }
    _ = pool.end_frame(budget: 1_000_000) catch _ { continue }
    panic("each frame of the outage should fail")
  }

  for skin in handles { sample_grid(edit pool, skin, side: 32, level: 0) }
  (report, pause) = end_frame(edit pool, budget: 1_000_000, gradually: true)
  Console.print("after an outage: {pause}")
  check(report == FrameReport { missing: 102_400, loaded: 136_400 }, "every tile should be read")
  check(pause <= 5s, "a frame after an outage should take at most 5 s")
}

fn sample_grid(edit pool: Pool<Blank>, skin: Skin, side: Int, level: Int) {
  for j in 0..side {
    for i in 0..side {
      _ = pool.sample(skin, (F64(i) + 0.5) / F64(side), (F64(j) + 0.5) / F64(side), level)
    }
  }
}

fn end_frame(edit pool: Pool<Blank>, budget: Size, gradually: Bool) -> (FrameReport, Duration) {
  start = Clock.monotonic()
  report = pool.end_frame(budget, gradually)
  (report, Clock.monotonic() - start)
}
