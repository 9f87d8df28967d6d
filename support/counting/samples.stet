// Takes samples for test/constant_time.sh, which counts the instructions that they run.
//
//     samples sample|sample_all SIDE SLOTS LOADED_LEVEL SAMPLES

import skins { Layout, Pool, Skin }
import /support/blank { Blank }
import /support/programs { number }

const run_size = 1000

fn main() {
  [call, side, slots, loaded_level, samples] = Env.args() else panic("it takes five arguments")
  layout = Layout(number(side), 1, tile_size: 4)
  var pool = Pool<Blank>.new(number(slots), tile_size: 4)
  skin = pool.add(Blank { shape: layout })

  // The samples go back and forth between the skin's ends, so each one needs a lookup.
  us = List.filled_by(run_size, k => if k % 2 == 0 { 0.0 } else { 0.999 })
  _ = sample_singly(edit pool, skin, us, number(loaded_level))
  _ = pool.end_frame(budget: 2)

  is_single = call == "sample"
  var total = 0
  for _ in 0..number(samples) / run_size {
    total += if is_single {
      sample_singly(edit pool, skin, us, 0)
    } else {
      sample_run(edit pool, skin, us)
    }
  }

  Console.print("level {total / number(samples)}")
}

// These return the sum of the levels that were used.
fn sample_singly(edit pool: Pool<Blank>, skin: Skin, us: [F64], level: Int) -> Int {
  var total = 0
  for u in us {
    sample = pool.sample(skin, u, u, level)
    total += sample.level + Int(sample.color.r)
  }

  total
}

fn sample_run(edit pool: Pool<Blank>, skin: Skin, us: [F64]) -> Int {
  var rgba = [u8(0); run_size * 4], levels = [u8(0); run_size]
  pool.sample_all(skin, us, us, 0, edit rgba, edit levels)
  levels.sum(level => Int(level))
}
