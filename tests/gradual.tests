// Worked cases of frames that end gradually.

import ./preview {
  Drive, FakeDrive, Key, Outcome, Preview, fails_at, in_second_skin, loads, strip, tile,
}

with Drive = FakeDrive {}

// Samples each finest tile from `first` to `last` some number of times.
fn columns(first: Int, last: Int, times: Int = 1) -> List<Key> {
  List.filled_by((last - first + 1) * times, k => tile(0, first + k / times))
}

fn Preview.gradual_frame(edit self, view: [Key], budget: Size) -> Outcome {
  _ = @draw(view)
  @end_frame(budget, gradually: true)
}

fn Preview.ordinary_frame(edit self, view: [Key], budget: Size) -> Outcome {
  _ = @draw(view)
  @end_frame(budget)
}

const four_columns_reads = [
  tile(2, 0),
  tile(1, 0),
  tile(1, 1),
  tile(0, 0),
  tile(0, 1),
  tile(0, 2),
  tile(0, 3),
]

test "a view sharpens a level at a time, and is never coarser even if it only just fits" {
  var preview = Preview([strip], slots: each(200, 5)), levels = List<Int>()
  for read in four_columns_reads {
    levels.append(preview.draw(columns(0, 3)))
    expect preview.end_frame(budget: 1, gradually: true).tried == [read]
  }

  levels.append(preview.draw(columns(0, 3)))
  expect preview.end_frame(budget: 1, gradually: true) == loads([], missing: 0)
  expect levels
    == [
      [4, 4, 4, 4],
      [2, 2, 2, 2],
      [1, 1, 2, 2],
      [1, 1, 1, 1],
      [0, 1, 1, 1],
      [0, 0, 1, 1],
      [0, 0, 0, 1],
      [0, 0, 0, 0],
    ].flat_map(frame => frame)
}

test "a larger budget reads the same tiles in one frame, where an ordinary one reads the finest" {
  var gradual = Preview([strip], slots: 200), ordinary = Preview([strip], slots: 200)
  expect gradual.gradual_frame(columns(0, 3), budget: 10) == loads(four_columns_reads, missing: 4)
  expect ordinary.ordinary_frame(columns(0, 3), 10) == loads(columns(0, 3), missing: 4)
}

fn first_reads(view: [Key], budget: Size) -> List<Key> {
  var preview = Preview([strip], slots: 200)
  preview.gradual_frame(view, budget).tried
}

test "a tile in between is only read if it has the most gain" {
  expect first_reads(columns(5, 5), budget: 10) == [tile(0, 5)]
  expect first_reads(columns(0, 0, times: 10) + columns(1, 3), 2) == [tile(0, 0), tile(2, 0)]
  expect first_reads([tile(2, 0), tile(2, 1)], 10) == [tile(3, 0), tile(2, 0), tile(2, 1)]
}

test "equal gains go row by row" {
  var preview = Preview([(32, 32)], slots: 200)
  view = List.filled_by(16, k => Key { level: 0, row: k % 4, column: k / 4 })
  level_1 = List.filled_by(4, k => Key { level: 1, row: k / 2, column: k % 2 })
  expect preview.gradual_frame(view, budget: 5) == loads([tile(2, 0)] + level_1, missing: 16)
  expect preview.draw(view) == List.filled(16, 1)
}

test "in a pool that the view just fits, the tiles in between make way once they're unused" {
  var preview = Preview([strip], slots: 5), evicted = List<List<Key>>()
  for _ in four_columns_reads {
    before = four_columns_reads.filter(key => preview.is_loaded(key))
    _ = preview.gradual_frame(columns(0, 3), budget: 1)
    evicted.push(before.filter(key => not preview.is_loaded(key)))
  }

  expect evicted[..4].all(keys => keys.is_empty())
  expect evicted[4..].map(keys => keys.size) == [1, 1, 1]
  expect evicted[4..].map(keys => keys[0]) == [tile(2, 0), tile(1, 0), tile(1, 1)]
}

test "a tile may arrive and be evicted in one frame, and a small pool ends up evenly blurred" {
  var preview = Preview([strip], slots: 3)
  expect preview.gradual_frame(columns(0, 7), 10)
    == loads([tile(3, 0), tile(2, 0), tile(2, 1)], missing: 8)
  expect not preview.is_loaded(tile(3, 0))
  expect preview.draw(columns(0, 7)) == List.filled(8, 2)
  expect preview.end_frame(budget: 10, gradually: true) == loads([], missing: 8)
}

test "gradual frames trade an ordinary frame's few sharp tiles for less blur" {
  var preview = Preview([strip], slots: 3)
  view = columns(0, 0, times: 2) + columns(1, 7)
  expect preview.ordinary_frame(view, 10) == loads(columns(0, 1), missing: 8)
  expect preview.draw(view).sum() == 24
  expect preview.end_frame(budget: 1, gradually: true).tried == [tile(2, 1)]
    and not preview.is_loaded(tile(0, 1))
  expect preview.draw(view).sum() == 20
  expect preview.end_frame(budget: 1, gradually: true).tried == [tile(2, 0)]
    and not preview.is_loaded(tile(0, 0))
  expect preview.draw(view).sum() == 18
  expect preview.end_frame(budget: 1, gradually: true).tried.is_empty()
}

test "a tile that can never be read is covered by the next coarser, and tried every eighth frame" {
  var preview = Preview([strip], slots: 200)
  bad = tile(0, 0)
  Drive.bad_tiles = [bad]
  reads = [
    bad,
    tile(1, 0),
    tile(3, 1),
    tile(2, 2),
    tile(2, 3),
    tile(1, 4),
    tile(1, 5),
    bad,
    tile(1, 6),
  ]
  for at, read in reads {
    levels = preview.draw(columns(0, 0, times: 100) + columns(8, 15))
    expect levels[0] == if at < 2 { 4 } else { 1 }
    expect preview.end_frame(budget: 1, gradually: true)
      == if read == bad { fails_at(bad) } else { loads([read], missing: 9) }
  }
}

test "a dead skin costs a gradual frame one read" {
  var preview = Preview([strip, strip], slots: 200)
  Drive.dead_skins = [0]
  view = columns(0, 3, times: 10) + columns(0, 3).map(in_second_skin)
  healthy = [tile(2, 0), tile(1, 0)].map(in_second_skin)
  expect preview.gradual_frame(view, budget: 3)
    == Outcome { tried: [tile(2, 0)] + healthy, ending: :failed_at(tile(2, 0)) }
  expect healthy.all(key => preview.is_loaded(key))
}

test "samples still want a tile that a new skin evicted later in their frame" {
  var preview = Preview([strip], slots: 3)
  _ = preview.ordinary_frame([tile(0, 0), tile(3, 1)], budget: 2)

  // The finer tile is sampled less, so it's evicted, though it's worth more.
  _ = preview.draw([tile(0, 0), tile(3, 1), tile(3, 1)])
  preview.add(64, 4)
  expect not preview.is_loaded(tile(0, 0))
  expect preview.end_frame(budget: 9, gradually: true) == loads([tile(0, 0)], missing: 0)
}

test "a tile that's read on its retry starts afresh, even if it's evicted in the same frame" {
  var preview = Preview([strip], slots: 4)
  flaky = tile(1, 2)
  _ = preview.ordinary_frame(columns(0, 1), budget: 2)
  Drive.bad_tiles = [flaky]
  for _ in 2..=7 {
    expect preview.ordinary_frame([flaky], budget: 1).ending == :failed_at(flaky)
  }

  Drive.bad_tiles = []

  // (0, 8) evicts it. Then (1, 0) leaves a cheap slot, which goes to the tile with more gain.
  view = [flaky, tile(1, 0), tile(1, 0), tile(0, 12)] + columns(0, 1) + columns(8, 8, times: 2)
  expect preview.gradual_frame(view, budget: 9).tried
    == [flaky, tile(0, 8), tile(1, 0), tile(0, 12)]
}
