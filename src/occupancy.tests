fn occupant(column: Int) -> Occupant {
  Occupant { skin: 0, tile: Tile { level: 0, column, row: 0 } }
}

fn Slots.eviction_order(self) -> List<Int> {
  @victims().sorted_by(victim => victim.rank()).map(victim => victim.slot)
}

test "empty slots go first, then the longest idle, then the least sampled, and never a pinned one" {
  var slots = Slots(6)
  slots.pin(0, skin: 0)
  for slot in 1..=4 { slots.fill(slot, occupant(slot), uses: 1) }
  slots.end_frame()
  slots.count_hits(3, 1)
  slots.end_frame()
  for slot in [1, 2] { slots.count_hits(slot, 1) }
  slots.count_fallbacks(1, 1)
  expect slots.eviction_order() == [5, 4, 3, 2, 1]
}

test "a tile that was just loaded outlasts an idle one" {
  var slots = Slots(2)
  slots.fill(1, occupant(1), uses: 1)
  slots.end_frame()
  slots.fill(0, occupant(0), uses: 1)
  slots.end_frame()
  expect slots.eviction_order() == [1, 0]
}

test "clearing a slot returns the tile that was in it" {
  var slots = Slots(1)
  expect slots.clear(0) is none
  for column in [1, 2] {
    slots.fill(0, occupant(column), uses: 1)
    expect slots.clear(0) == occupant(column)
  }
}

test "a tile doesn't inherit the uses of the one that it replaces" {
  var slots = Slots(1)
  slots.fill(0, occupant(1), uses: 1)
  slots.count_hits(0, 1)
  slots.count_fallbacks(0, 1)
  _ = slots.clear(0)
  slots.fill(0, occupant(2), uses: 1)
  expect slots.victims()[0].uses == 0 and not slots.victims()[0].is_asked_for
}

test "a tile's hits leave out its fallbacks, and last until the frame ends even if it's evicted" {
  var slots = Slots(4)
  slots.pin(0, skin: 0)
  for slot in 1..=3 { slots.fill(slot, occupant(slot), uses: 1) }
  for slot, hits in [9, 5, 2, 0] {
    slots.count_hits(slot, hits)
    slots.count_fallbacks(slot, 7)
  }

  if each(false, true) { _ = slots.clear(1) }
  expect slots.all_hits()
    == [Hits { occupant: occupant(1), count: 5 }, Hits { occupant: occupant(2), count: 2 }]
  slots.end_frame()
  expect slots.all_hits().is_empty()
}
