// The order in which tiles are read, when some of their reads fail.

import skins { Layout, Pool, Skin, Storage, Tile }

const columns = 4
const forever = 1000

data Unreadable {}

// One row of tiles. Each of the finest fails its next few reads, and `tried` lists their columns.
type Flaky { failures_left: [Int; columns], tried: List<Int> = [] }

Flaky is Storage {
  fn layout(self) -> Layout { Layout(columns, 1, tile_size: 1) }

  fn read_tile(edit self, tile: Tile, edit texels: [u8]) fails Unreadable {
    texels.fill(0)
    if tile.level > 0 { return }
    @tried.push(tile.column)
    if @failures_left[tile.column] > 0 {
      @failures_left[tile.column] -= 1
      fail Unreadable {}
    }
  }
}

// Samples each column some number of times, ends the frame, and returns the columns that it read.
fn run_frame(edit pool: Pool<Flaky>, skin: Skin, samples: [Int], budget: Size) -> List<Int> {
  for column, times in samples {
    for _ in 0..times {
      _ = pool.sample(skin, (F64(column) + 0.5) / F64(columns), 0.5)
    }
  }

  tried_before = pool.storage(skin).tried.size
  _ = pool.end_frame(budget) catch _ {}
  copy pool.storage(skin).tried[tried_before..]
}

fn finest(column: Int) -> Tile { Tile { level: 0, column, row: 0 } }

test "a tile that can never be read doesn't keep out one that failed once" {
  var pool = Pool<Flaky>.new(8, tile_size: 1), tried = List<Int>()
  skin = pool.add(Flaky { failures_left: [forever, 1, 0, 0] })
  budget = each(1, 9)
  while tried.size < 4 { tried.extend(run_frame(edit pool, skin, [9, 1], budget)) }
  expect tried[..4] == [0, 1, 0, 1] and pool.is_loaded(skin, finest(1))
}

test "a tile's failures are remembered through frames that don't want it" {
  var pool = Pool<Flaky>.new(8, tile_size: 1)
  skin = pool.add(Flaky { failures_left: [forever, forever, 0, 0] })
  for _ in 0..300 { _ = run_frame(edit pool, skin, [1, 0], budget: 1) }
  for _ in 0..299 { _ = run_frame(edit pool, skin, [0, 1], budget: 1) }
  expect run_frame(edit pool, skin, [9, 1], budget: 1) == [1]
  expect run_frame(edit pool, skin, [9, 1], budget: 1) == [0]
}

test "a tile that has been read starts afresh, if it's evicted and wanted again" {
  var pool = Pool<Flaky>.new(2, tile_size: 1)
  skin = pool.add(Flaky { failures_left: [2, 0, 0, 0] })
  for _ in 0..3 { expect run_frame(edit pool, skin, [1], budget: 1) == [0] }
  expect run_frame(edit pool, skin, [0, 1], budget: 1) == [1]
  expect run_frame(edit pool, skin, [2, 0, 1], budget: 1) == [0]
}

type Few = Int where 0 <= it <= 4
data Frame { samples: [Few; columns], budget: Few }

test "tiles are tried by fewest failures and most misses, but every eighth frame retries first" (
  failures: [Few; columns],
  frames: List<Frame>,
) {
  var pool = Pool<Flaky>.new(1 + columns, tile_size: 1)
  skin = pool.add(Flaky { failures_left: [failures[0], failures[1], failures[2], failures[3]] })
  var failed = [0; columns], is_loaded = [false; columns]
  for at, frame in frames + frames + frames {
    retries_first = (at + 1) % 8 == 0
    queue = [0, 1, 2, 3]
      .filter(column => frame.samples[column] > 0 and not is_loaded[column])
      .sorted_by(
        column => (retries_first and failed[column] == 0, failed[column], -frame.samples[column])
      )

    var expected = List<Int>()
    for column in queue.first_items(frame.budget) {
      expected.push(column)
      is_loaded[column] = failed[column] == failures[column]
      if not is_loaded[column] {
        failed[column] += 1
        break
      }
    }

    expect run_frame(edit pool, skin, frame.samples.map(n => Int(n)), frame.budget) == expected
    for column in 0..columns {
      expect pool.is_loaded(skin, finest(column)) == is_loaded[column]
    }
  }
}
