// Drops tiles from a full pool for test/drop_time.sh, which counts the instructions that they run.
//
//     drops SLOTS DROPS

import skins { Layout, Pool, Tile }
import /support/blank { Blank }
import /support/programs { number }

const columns = 1 << 16

fn main() {
  [slots, drops] = Env.args().map(arg => number(arg)) else panic("it takes two arguments")
  var pool = Pool<Blank>.new(slots, tile_size: 1)
  skin = pool.add(Blank { shape: Layout(columns, 1, tile_size: 1) })
  tiles = slots - 1
  for column in 0..tiles { _ = pool.sample(skin, middle_of(column), 0.5) }
  if pool.end_frame(budget: tiles).loaded < tiles { panic("the pool should be full") }

  // They're from all over the pool, and each has just been sampled.
  for k in 0..drops {
    column = k * tiles / drops
    _ = pool.sample(skin, middle_of(column), 0.5)
    if not pool.drop(skin, Tile { level: 0, column, row: 0 }) { panic("the tile should be loaded") }
  }
}

fn middle_of(column: Int) -> F64 { (F64(column) + 0.5) / F64(columns) }
