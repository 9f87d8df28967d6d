// Worked cases of a coarsest tile that's dropped, and so becomes stale.

import skins { AddError }
import ./preview {
  Drive, FakeDrive, Key, Outcome, Preview, blue, fails_at, in_second_skin, loads, red, strip, tile,
}

with Drive = FakeDrive {}

const coarsest = Key { level: 4, column: 0 }

test "a dropped coarsest tile shows its old paint until a frame has the budget to read it, once" {
  (size, slots, key) = each((strip, 200, coarsest), ((4, 4), 1, tile(0, 0)))
  gradually = each(false, true)
  var preview = Preview([size], slots)
  Drive.repainted[key] = blue
  expect not preview.drop(key) and not preview.drop(key)
  expect Drive.read never called
  expect preview.is_loaded(key)

  expect preview.end_frame(budget: 0, gradually) == loads([], missing: 0)

  // It's wanted whether or not it's sampled.
  if each(true, false) { expect preview.distant_colors() == [red] }
  expect preview.end_frame(budget: 5, gradually) == loads([key], missing: 0)
  expect preview.distant_colors() == [blue]
  expect preview.end_frame(budget: 5, gradually) == loads([], missing: 0)
}

test "stale tiles go before the most missed one, and the earlier skin's goes first" {
  gradually = each(false, true)
  var preview = Preview([strip, strip], slots: 200)
  _ = (preview.drop(in_second_skin(coarsest)), preview.drop(coarsest))
  for read in [coarsest, in_second_skin(coarsest), tile(0, 5)] {
    _ = preview.draw(List.filled(100, tile(0, 5)))
    expect preview.end_frame(budget: 1, gradually) == loads([read], missing: 1)
  }
}

// Frame 1 has sampled column 1, and its read of the stale tile wrote half of it and failed.
fn after_a_failed_read(budget: Size, gradually: Bool) -> Preview {
  var preview = Preview([strip], slots: 200)
  Drive.repainted[coarsest] = blue
  _ = preview.drop(coarsest)
  Drive.bad_tiles = [coarsest]
  _ = preview.sample(tile(0, 1))
  expect preview.end_frame(budget, gradually) == fails_at(coarsest)
  expect preview.distant_colors() == [red]
  Drive.bad_tiles = []
  preview
}

test "a stale tile whose read fails stays whole, and waits behind the others until frame 8" {
  gradually = each(false, true)
  var preview = after_a_failed_read(budget: 1, gradually)
  for frame in 2..=8 {
    _ = preview.sample(tile(0, frame))
    read = if frame < 8 { tile(0, frame) } else { coarsest }
    expect preview.end_frame(budget: 1, gradually) == loads([read], missing: 1)
  }

  expect preview.distant_colors() == [blue]
}

test "with budget to spare, it's read again in the next frame" {
  gradually = each(false, true)
  var preview = after_a_failed_read(budget: 2, gradually)
  _ = preview.sample(tile(0, 2))
  expect preview.end_frame(budget: 2, gradually) == loads([tile(0, 2), coarsest], missing: 1)
  expect preview.distant_colors() == [blue]
}

test "a stale tile takes no other slot, and doesn't count in whether the view fits" {
  gradually = each(false, true)
  var preview = Preview([strip], slots: 2)
  _ = preview.sample(tile(1, 0))
  expect preview.end_frame(budget: 1, gradually) == loads([tile(1, 0)], missing: 1)

  _ = preview.drop(coarsest)
  _ = preview.sample(tile(0, 0))
  expect preview.end_frame(budget: 10, gradually) == loads([coarsest, tile(0, 0)], missing: 1)
  expect [coarsest, tile(1, 0), tile(0, 0)].filter(key => preview.is_loaded(key))
    == [coarsest, tile(0, 0)]
}

test "a tile of the coarsest level that the skin doesn't have makes nothing stale" {
  var preview = Preview([strip], slots: 200)
  expect not preview.drop(each(tile(4, 1), tile(4, -1), tile(5, 0), Key { ..coarsest, row: 1 }))
  expect preview.end_frame(budget: 5, gradually: each(false, true)) == loads([], missing: 0)
}

test "a stale tile's failure ends its own skin's loading, and puts it behind that skin's tiles" {
  gradually = each(false, true)
  var preview = Preview([strip, strip], slots: 200)
  view = [tile(0, 3), in_second_skin(tile(0, 3))]
  _ = preview.drop(coarsest)
  Drive.bad_tiles = [coarsest]
  for key in view { preview.look(key) }
  expect preview.end_frame(budget: 9, gradually)
    == Outcome { tried: [coarsest, in_second_skin(tile(0, 3))], ending: :failed_at(coarsest) }

  Drive.bad_tiles = []
  _ = preview.drop(in_second_skin(coarsest))
  for key in view { preview.look(key) }
  expect preview.end_frame(budget: 9, gradually)
    == loads([in_second_skin(coarsest), tile(0, 3), coarsest], missing: 1)
}

test "adding a skin neither reads a stale tile nor takes its slot" {
  var preview = Preview([strip], slots: 2)
  _ = preview.drop(coarsest)

  // Every read asks for a color, even the one that adds a skin.
  before = Drive.color_of.calls.size
  preview.add(strip.0, strip.1)
  expect preview.add(strip.0, strip.1) fails AddError.pool_full
  expect Drive.color_of.calls[before..].map(call => call.args.key) == [in_second_skin(coarsest)]
  expect preview.end_frame(budget: 9, gradually: each(false, true)) == loads([coarsest], missing: 0)
}
