const red = Color { r: 255, g: 0, b: 0 }
const blue = Color { r: 0, g: 0, b: 255 }

// Levels 0 to 2 of this have 16, 4 and 1 tiles.
fn flat(color: Color) -> SimulatedStorage {
  SimulatedStorage.paint(Layout(16, 16, 4), (_, _) => color)
}

fn new_pool(slots: SlotCount) -> Pool<SimulatedStorage> { Pool.new(slots, tile_size: 4) }

test "a new skin is sampled from its coarsest tile, which is all that's read" {
  var pool = new_pool(4)
  first = pool.add(flat(red))
  second = pool.add(flat(blue))
  expect pool.sample(first, 0.3, 0.9) == Sample { color: red, level: 2 }
  expect pool.sample(second, 0.3, 0.9) == Sample { color: blue, level: 2 }
  expect pool.storage(first).reads == 1
  expect pool.is_loaded(first, Tile { level: 2, column: 0, row: 0 })
  expect not pool.is_loaded(first, Tile { level: 1, column: 0, row: 0 })
  expect not pool.is_loaded(first, Tile { level: 3, column: 0, row: 0 })
}

test "a skin is refused if there's no slot for it, or its tiles don't fit one" {
  var pool = new_pool(1)
  expect pool.add(
    SimulatedStorage.paint(Layout(16, 16, 8), (_, _) => blue)
  ) fails AddError.other_tile_size
  skin = pool.add(flat(red))
  expect pool.add(flat(blue)) fails AddError.pool_full
  expect pool.sample(skin, 0.5, 0.5).color == red
}

test "a position beyond the skin gets its edge" {
  var pool = new_pool(1)
  skin =
    pool.add(SimulatedStorage.paint(Layout(2, 1, 4), (x, _) => if x == 0 { red } else { blue }))
  v = each(-1.0, 0.0, 1.0, F64.infinity(), 0.0 / 0.0)
  for u in [0.0, -0.1, -F64.infinity(), 0.0 / 0.0] { expect pool.sample(skin, u, v).color == red }
  for u in [1.0, 1.1, 1e300, F64.infinity()] { expect pool.sample(skin, u, v).color == blue }
}

test "any position and level has an answer" (u: F64, v: F64, level: Int) {
  var pool = new_pool(1)
  skin = pool.add(flat(red))
  expect pool.sample(skin, u, v, level) == Sample { color: red, level: 2 }
}
