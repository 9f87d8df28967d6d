// What must hold of dropping, judged by the colors that real samples get. Each coat of paint is
// different, so an old copy of a tile would show.

import random
import skins { Color, Sample }
import ./preview { Drive, FakeDrive, Key, Preview, tile_size }

with Drive = FakeDrive {}

const coarsest = 2

// Two skins of 4 by 2 finest tiles, at each level but the coarsest.
fn finer_tiles() -> List<Key> {
  var keys = List<Key>()
  for skin in 0..2 {
    for level in 0..coarsest {
      for row in 0..2 >> level {
        for column in 0..4 >> level { keys.push(Key { skin, level, row, column }) }
      }
    }
  }

  keys
}

fn covering(key: Key, level: Int) -> Key {
  up = level - key.level
  Key { ..key, level, row: key.row >> up, column: key.column >> up }
}

type Studio { preview: Preview, coats: Size = 0 }

fn Studio.new(spare_slots: Int) -> Studio {
  size = (4 * tile_size, 2 * tile_size)
  var studio = Studio { preview: Preview([size, size], slots: 2 + spare_slots) }
  for key in finer_tiles() { studio.repaint(key) }
  studio
}

fn Studio.loaded(self) -> List<Key> { finer_tiles().filter(key => @preview.is_loaded(key)) }

fn Studio.repaint(edit self, key: Key) {
  @coats += 1
  Drive.repainted[key] = Color { r: 0, g: u8(@coats / 256), b: u8(@coats % 256) }
  before = @loaded()
  expect @preview.drop(key) == before.has(key)
  expect @loaded() == before.filter(other => other != key)
}

// What the storage has now, in the finest loaded tile that covers this one.
fn Studio.newest(self, key: Key) -> Sample {
  var level = key.level
  while not @preview.is_loaded(covering(key, level)) { level += 1 }
  Sample { color: Drive.color_of(covering(key, level)), level }
}

fn Studio.look(edit self, key: Key, as_a_run: Bool) {
  samples = if as_a_run {
    @preview.sample_all(List.filled(16, key))
  } else {
    [@preview.sample(key)]
  }

  newest = @newest(key)
  expect samples.all(sample => sample == newest)
}

type SpareSlots = Int where 1 <= it <= 20

test "no sample shows a dropped tile's old paint, and every other tile stays as it was" (
  seed: u16,
  spare_slots: SpareSlots,
) {
  set_time_limit(120s)
  tiles = finer_tiles()
  var studio = Studio(spare_slots), rng = random.new(seed)
  for _ in 0..12 {
    for _ in 0..rng.below(10) {
      key = tiles[rng.below(tiles.size)]
      studio.look(key, as_a_run: rng.below(3) == 0)

      // The stroke lands on the tile that was just sampled, or on the one that covers it.
      if rng.below(3) == 0 {
        studio.repaint(covering(key, max(key.level, rng.below(coarsest))))
        studio.look(key, as_a_run: rng.below(3) == 0)
      }
    }

    Drive.bad_tiles = tiles.filter(_ => rng.below(12) == 0)
    _ = studio.preview.end_frame(budget: rng.below(6), gradually: rng.below(2) == 0)
  }

  for key in tiles { studio.look(key, as_a_run: false) }
}

test "once its repainted tiles are dropped, a frame with budget to spare leaves no old paint" (
  seed: u16,
  spare_slots: SpareSlots,
) {
  set_time_limit(120s)
  coarsest_tiles = List.filled_by(2, skin => Key { skin, level: coarsest, column: 0 })
  tiles = finer_tiles() + coarsest_tiles
  var studio = Studio(spare_slots - 1), rng = random.new(seed)
  for _ in 0..12 {
    for _ in 0..rng.below(6) {
      key = tiles[rng.below(tiles.size)]
      _ = studio.preview.sample(key)
      if rng.below(2) == 0 {
        studio.repaint(covering(key, key.level + rng.below(coarsest + 1 - key.level)))
      }
    }

    // Whatever fails, a coarsest tile stays whole, and only changes by being read.
    Drive.bad_tiles = tiles.filter(_ => rng.below(4) == 0)
    before = [0, 1].map(skin => studio.preview.distant_colors(skin))
    budget = rng.below(4)
    tried = studio.preview.end_frame(budget, gradually: rng.below(2) == 0).tried
    expect tried.size <= budget
    for skin, key in coarsest_tiles {
      is_read = tried.has(key) and not Drive.bad_tiles.has(key)
      expect studio.preview.distant_colors(skin)
        == if is_read { [Drive.color_of(key)] } else { before[skin] }
    }
  }

  Drive.bad_tiles = []
  _ = studio.preview.end_frame(budget: 2, gradually: rng.below(2) == 0)
  for key in tiles { studio.look(key, as_a_run: rng.below(3) == 0) }
}
