// Worked cases of dropping a tile.

import skins { FrameReport, Sample, SlotCount }
import ./preview { Drive, FakeDrive, Key, Preview, blue, in_second_skin, loads, red, strip, tile }

with Drive = FakeDrive {}

// Each of `loaded` has arrived in a frame of its own. There's a second skin if one of them needs
// it.
fn strips_with(loaded: [Key], slots: SlotCount = 200) -> Preview {
  var preview = Preview([strip], slots)
  if loaded.any(key => key.skin == 1) { preview.add(strip.0, strip.1) }
  for key in loaded {
    _ = preview.sample(key)
    expect preview.end_frame(budget: 1, gradually: false) == loads([key], missing: 1)
  }

  preview
}

test "a repainted tile shows its old paint until it's dropped, and is then read afresh" {
  var preview = strips_with([tile(0, 5), tile(2, 1)])
  Drive.repainted[tile(0, 5)] = blue
  expect preview.sample(tile(0, 5)) == Sample { color: red, level: 0 }

  reads = Drive.read.calls.size
  expect preview.drop(tile(0, 5))
  expect Drive.read.calls.size == reads
  expect preview.sample(tile(0, 5)) == Sample { color: red, level: 2 }
  expect preview.end_frame(budget: 1, gradually: each(false, true))
    == loads([tile(0, 5)], missing: 1)
  expect preview.sample(tile(0, 5)) == Sample { color: blue, level: 0 }
}

test "a finer tile under a dropped one stays, and the rest falls back on a coarser one" {
  var preview = strips_with([tile(0, 4), tile(1, 2), tile(3, 0)])
  expect preview.draw([tile(0, 4), tile(0, 5)]) == [0, 1]
  expect preview.drop(tile(1, 2))
  expect preview.draw([tile(0, 5), tile(0, 4)]) == [3, 0]

  row = List.filled(32, tile(0, 4)) + List.filled(32, tile(0, 5))
  expect preview.sample_all(row).map(sample => Int(sample.level))
    == List.filled(32, 0) + List.filled(32, 3)
}

test "a tile that isn't loaded, or that the skin doesn't have, isn't dropped" {
  var preview = strips_with([tile(0, 5)])
  for key in [tile(0, 6), tile(1, 2), tile(0, 16), tile(9, 0)] {
    expect not preview.drop(key)
    expect preview.draw([tile(0, 5)]) == [0]
  }

  expect preview.drop(tile(0, 5))
  expect not preview.drop(tile(0, 5))
}

test "nor is one whose column or row is far outside the skin" {
  var preview = strips_with([tile(0, 0)])
  beyond = each(-1, 16, Int.min_value(), Int.max_value())
  expect not preview.drop(each(tile(0, beyond), Key { level: 0, row: beyond, column: 0 }))
  expect preview.is_loaded(tile(0, 0))
}

test "a coarsest tile isn't dropped, so there's still something to draw" {
  (size, coarsest) = each((strip, 4), ((4, 4), 0))
  var preview = Preview([size], slots: 200)
  Drive.repainted[tile(coarsest, 0)] = blue
  expect not preview.drop(tile(coarsest, 0))
  expect preview.sample(tile(0, 0)) == Sample { color: red, level: coarsest }
}

test "another skin keeps its tile in the same place" {
  twin = in_second_skin(tile(0, 0))
  var preview = strips_with([tile(0, 0), twin])
  expect preview.drop(tile(0, 0))
  expect preview.is_loaded(twin) and not preview.is_loaded(tile(0, 0))
}

test "a dropped tile's slot is the first to be filled" {
  var preview = strips_with([tile(0, 0), tile(0, 1)], slots: 3)
  expect preview.drop(tile(0, 1))
  _ = preview.sample(tile(0, 9))
  expect preview.end_frame(budget: 1, gradually: each(false, true))
    == loads([tile(0, 9)], missing: 1)
  expect preview.is_loaded(tile(0, 9)) and preview.is_loaded(tile(0, 0))
}

test "a sample that came before the drop only asks a gradual frame for the tile" {
  var preview = strips_with([tile(0, 5)])
  _ = preview.sample(tile(0, 5))
  expect preview.drop(tile(0, 5))
  gradually = each(false, true)
  expect preview.end_frame(budget: 10, gradually)
    == if gradually { loads([tile(0, 5)], missing: 0) } else { loads([], missing: 0) }
}

test "dropped tiles come back within each frame's budget" {
  view = List.filled_by(8, column => tile(0, column))
  var preview = strips_with(view)
  for key in view {
    Drive.repainted[key] = blue
    expect preview.drop(key)
  }

  for (missing, loaded) in [(8, 3), (5, 3), (2, 2)] {
    _ = preview.draw(view)
    expect preview.end_frame(budget: 3, gradually: false).ending
      == :reported(FrameReport { missing, loaded })
  }

  for key in view {
    expect preview.sample(key) == Sample { color: blue, level: 0 }
  }
}

test "a dropped tile stays out if its next read fails, and is tried again" {
  var preview = strips_with([tile(0, 5), tile(2, 1)])
  expect preview.drop(tile(0, 5))
  Drive.bad_tiles = [tile(0, 5)]
  _ = preview.sample(tile(0, 5))
  expect preview.end_frame(budget: 1, gradually: false).ending == :failed_at(tile(0, 5))

  Drive.bad_tiles = []
  expect preview.draw([tile(0, 5)]) == [2]
  expect preview.end_frame(budget: 1, gradually: false) == loads([tile(0, 5)], missing: 1)
}
