// Ends a gradual frame for test/frame_time.sh, which counts the instructions that it runs.
//
//     frames SEED SIDE set_up|end
//
// The seed draws a scene, whose view, slots and budget all grow with the square of the side.

import random
import skins { Layout, Pool, Skin }
import /support/blank { Blank }
import /support/programs { number }

data Scene {
  // Each skin's view is that many points a side, with `spacing` finest tiles for each.
  points: Int,
  spacing: Int,
  is_scattered: Bool,
  most_samples_a_point: Int,

  // The level at which an earlier frame filled the pool, if one did.
  earlier_level: Int?,
  slots_for_four_points: Int,

  // The frames in which some skins' reads failed. The frame after them may be one for retries.
  outage: Size,
  has_stale_tiles: Bool,
}

fn Scene.new(seed: Int, side: Int) -> Scene {
  var rng = random.new(seed)
  has_many_skins = seed % 2 == 1
  Scene {
    points: if has_many_skins { 4 } else { side },
    spacing: 1 << rng.below(4),
    is_scattered: rng.below(2) == 0,
    most_samples_a_point: 1 + 4 * rng.below(2),
    earlier_level: if rng.below(3) > 0 { rng.below(3) } else { none },
    slots_for_four_points: 1 << rng.below(4),
    outage: if has_many_skins { 20 + rng.below(4) } else { 0 },
    has_stale_tiles: rng.below(2) == 0,
  }
}

fn main() {
  [seed, side, job] = Env.args() else panic("it takes three arguments")
  scene = Scene(number(seed), number(side))
  points = number(side) * number(side)
  skin_count = points / (scene.points * scene.points)
  layout = Layout(scene.points * scene.spacing, scene.points * scene.spacing, tile_size: 1)
  slots = skin_count + points * scene.slots_for_four_points / 4
  var pool = Pool<Blank>.new(slots, tile_size: 1), handles = List<Skin>()
  for at in 0..skin_count {
    handles.push(pool.add(Blank { shape: layout, outage: at % (scene.outage + 1) }))
  }

  if scene.earlier_level is some(level) {
    scene.draw(edit pool, handles, level)
    _ = pool.end_frame(budget: slots) catch _ {}
  }

  for _ in 0..scene.outage {
    scene.draw(edit pool, handles, level: 0)
    _ = pool.end_frame(budget: skin_count) catch _ {}
  }

  if scene.has_stale_tiles {
    for skin in handles { _ = pool.drop(skin, layout.tile_at(0)) }
  }

  scene.draw(edit pool, handles, level: 0)
  if job == "end" {
    _ = pool.end_frame(budget: 10 * points, gradually: true) catch _ {}
  }
}

fn Scene.draw(self, edit pool: Pool<Blank>, handles: [Skin], level: Int) {
  var rng = random.new(1)
  for skin in handles {
    for at in 0..@points * @points {
      u = if @is_scattered { rng.float() } else { F64(at % @points) / F64(@points) }
      v = if @is_scattered { rng.float() } else { F64(at / @points) / F64(@points) }
      for _ in 0..=rng.below(@most_samples_a_point) { _ = pool.sample(skin, u, v, level) }
    }
  }
}
