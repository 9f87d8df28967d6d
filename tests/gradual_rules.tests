// What must hold of gradual frames, judged only by the levels that real samples get.

import ./preview { Drive, FakeDrive, Key, Preview, tile_size }

with Drive = FakeDrive {}

type Few = Int where 0 <= it <= 3
type Column = Int where 0 <= it <= 15
data Spot { in_second_skin: Bool, level: Few, row: Few, column: Column, extra_samples: Few }

fn Spot.key(self) -> Key {
  Key { skin: Int(@in_second_skin), level: @level, row: @row >> @level, column: @column >> @level }
}

fn view_of(spots: [Spot]) -> List<Key> {
  spots.flat_map(spot => List.filled(1 + spot.extra_samples, spot.key()))
}

type SpareSlots = Int where 0 <= it <= 9
data Earlier { spots: [Spot; 4], budget: Few, gradually: Bool }

fn two_skins(spare_slots: SpareSlots) -> Preview {
  size = (16 * tile_size, 4 * tile_size)
  Preview([size, size], slots: 2 + spare_slots)
}

// Leaves the pool in whatever state some earlier frames would.
fn Preview.replay(edit self, history: [Earlier]) {
  for frame in history {
    _ = @draw(view_of(frame.spots))
    _ = @end_frame(frame.budget, frame.gradually)
  }
}

test "each tile that arrives lessens the blur, so a still view stops loading in any pool" (
  spare_slots: SpareSlots,
  history: [Earlier; 6],
  spots: [Spot; 8],
  extra_budget: Few,
) {
  var preview = two_skins(spare_slots)
  preview.replay(history)
  view = view_of(spots)
  var levels = preview.draw(view)
  loop {
    loaded = preview.end_frame(1 + extra_budget, gradually: true).tried.size
    if loaded == 0 { break }
    before = replace(edit levels, preview.draw(view))
    expect levels.sum() <= before.sum() - loaded
  }

  expect preview.draw(view) == levels
  expect preview.end_frame(budget: 99, gradually: true).tried.is_empty()
}

test "a view that fits never has a sample get coarser, and ends up fully sharp" (
  extra_slots: Few,
  history: [Earlier; 6],
  spots: [Spot; 6],
  extra_budget: Few,
) {
  view = view_of(spots)
  var preview = two_skins(Set.of(view).size + extra_slots)
  preview.replay(history)
  var levels = preview.draw(view)
  while levels != view.map(key => key.level) {
    expect preview.end_frame(1 + extra_budget, gradually: true).tried.size > 0
    before = replace(edit levels, preview.draw(view))
    for at, level in levels { expect level <= before[at] }
  }
}

data Faults { dead_skins: [Bool; 2], bad_tiles: [Spot; 4], budget: Few }

test "whatever fails, a frame keeps to its budget, and a view that fits gets no coarser" (
  history: [Earlier; 6],
  spots: [Spot; 6],
  frames: [Faults; 9],
) {
  view = view_of(spots)
  var preview = two_skins(Set.of(view).size)
  preview.replay(history)
  var levels = preview.draw(view)
  for faults in frames {
    Drive.dead_skins = [0, 1].filter(skin => faults.dead_skins[skin])
    Drive.bad_tiles = faults.bad_tiles.map(spot => spot.key())
    expect preview.end_frame(faults.budget, gradually: true).tried.size <= faults.budget
    before = replace(edit levels, preview.draw(view))
    for at, level in levels { expect level <= before[at] }
  }
}
