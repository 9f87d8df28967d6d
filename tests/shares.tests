// Several skins on shares that drop out.

import skins { FrameReport, SlotCount }
import ./preview { Drive, FakeDrive, Key, Outcome, Preview, fails_at, loads, tile_size }

with Drive = FakeDrive {}

// Each skin is one row of tiles.
fn strips(skin_count: Int, width: Int, slots: SlotCount = 200) -> Preview {
  Preview(List.filled(skin_count, (width, tile_size)), slots)
}

// Finest tiles of the first, second and third skin.
fn a(column: Int) -> Key { Key { skin: 0, level: 0, column } }
fn b(column: Int) -> Key { Key { skin: 1, level: 0, column } }
fn c(column: Int) -> Key { Key { skin: 2, level: 0, column } }

test "a dead skin costs a healthy one a single read, even while the camera pans" {
  var preview = strips(skin_count: 2, width: 8192)
  Drive.dead_skins = [0]
  for frame in 0..20 {
    healthy = List.filled_by(7, k => b(frame * 7 + k))
    for column in frame..frame + 64 { preview.look(a(column), times: 10) }
    for key in healthy { preview.look(key) }
    expect preview.end_frame(budget: 8)
      == Outcome { tried: [a(frame)] + healthy, ending: :failed_at(a(frame)) }
    expect healthy.all(key => preview.is_loaded(key))
  }
}

test "each dead skin is read once, and the first failure is passed on" {
  var preview = strips(skin_count: 3, width: 64)
  Drive.dead_skins = [0, 1]
  view = [(b(0), 9), (a(0), 5), (a(1), 4), (c(0), 3), (c(1), 2), (c(2), 1)]
  for (key, times) in view { preview.look(key, times) }
  expect preview.end_frame(budget: 4)
    == Outcome { tried: [b(0), a(0), c(0), c(1)], ending: :failed_at(b(0)) }
  for (key, _) in view { expect preview.is_loaded(key) == [c(0), c(1)].has(key) }
}

test "the slot that a failed tile would have had goes to the next, if there's budget left" {
  var preview = strips(skin_count: 2, width: 64, slots: 3)
  Drive.dead_skins = [0]
  preview.look(a(0), times: 9)
  preview.look(b(0))
  budget = each(1, 2)
  expect preview.end_frame(budget).ending == :failed_at(a(0))
  expect preview.is_loaded(b(0)) == (budget == 2) and not preview.is_loaded(a(0))
}

// The camera keeps column 0 in view, and finds two new columns in each frame.
fn Preview.pan(edit self, frame: Int) -> Outcome {
  @look(a(0), times: 100)
  for column in [frame * 2, frame * 2 + 1] { @look(a(column)) }
  @end_frame(budget: 2)
}

fn loads_two(first: Int, second: Int) -> Outcome { loads([a(first), a(second)], missing: 3) }

test "a tile that failed once is read in frame 8, though a moving camera fills the budget" {
  var preview = strips(skin_count: 1, width: 16384)
  Drive.bad_tiles = [a(0)]
  expect preview.pan(1) == fails_at(a(0))
  Drive.bad_tiles = []
  for frame in 2..=7 {
    expect preview.pan(frame) == loads_two(frame * 2, frame * 2 + 1)
  }

  expect preview.pan(8) == loads_two(0, 16)
  expect preview.is_loaded(a(0)) and preview.is_loaded(a(16))
}

test "a tile that can never be read spoils only every eighth frame" {
  var preview = strips(skin_count: 1, width: 16384)
  Drive.bad_tiles = [a(0)]
  for frame in 1..=24 {
    is_tried = [1, 8, 16, 24].has(frame)
    expect preview.pan(frame)
      == if is_tried { fails_at(a(0)) } else { loads_two(frame * 2, frame * 2 + 1) }
    expect preview.is_loaded(a(frame * 2)) == not is_tried
  }
}

test "after an outage, a tile waits until an unreadable one of its skin has failed as often" {
  var preview = strips(skin_count: 1, width: 64)
  Drive.bad_tiles = [a(0)]
  for _ in 1..=5 {
    preview.look(a(0))
    expect preview.end_frame(budget: 100) == fails_at(a(0))
  }

  Drive.bad_tiles = [a(9)]
  for frame in 6..=11 {
    for key in [a(0), a(9)] { preview.look(key) }
    tried: List<Key> = if frame < 11 { [a(9)] } else { [a(0), a(9)] }
    expect preview.end_frame(budget: 100) == Outcome { tried, ending: :failed_at(a(9)) }
    expect preview.is_loaded(a(0)) == (frame == 11)
  }
}

// Generated runs have three skins, each with four finest tiles and two of level 1.
fn three_skins(spare_slots: Int) -> Preview {
  strips(skin_count: 3, width: 16, slots: 3 + spare_slots)
}

type Few = Int where 0 <= it <= 5
type Third = Int where 0 <= it <= 2
data Spot { skin: Third, tile: Few }

fn Spot.key(self) -> Key { Key { skin: @skin, column: @tile % 4, level: @tile / 4 } }

data Frame { view: [(Spot, Few); 8], dead_skins: [Bool; 3], bad_tiles: [Spot; 2], budget: Few }

fn Frame.samples(self) -> List<Key> {
  @view.flat_map(((spot, times)) => List.filled(times, spot.key()))
}

fn Frame.can_read(self, key: Key) -> Bool {
  not @dead_skins[key.skin] and not @bad_tiles.any(spot => spot.key() == key)
}

fn Preview.run(edit self, frame: Frame) -> Outcome {
  Drive.dead_skins = [0, 1, 2].filter(skin => frame.dead_skins[skin])
  Drive.bad_tiles = frame.bad_tiles.map(spot => spot.key())
  for key in frame.samples() { @look(key) }
  @end_frame(frame.budget)
}

test "a failing skin costs the others at most one read a frame" (frames: List<Frame>) {
  var preview = three_skins(spare_slots: 18)
  for frame in frames {
    missed = Set.of(frame.samples()).keys().filter(key => not preview.is_loaded(key))
    failing =
      [0, 1, 2].filter(skin => missed.any(key => key.skin == skin and not frame.can_read(key)))
    healthy = missed.filter(key => not failing.has(key.skin))
    outcome = preview.run(frame)
    arrived = missed.filter(key => preview.is_loaded(key))
    expect outcome.tried.size <= frame.budget
    expect healthy.all(key => arrived.has(key)) or arrived.size >= frame.budget - failing.size
  }
}

test "a tile that can be read again arrives within eight frames, however busy they are" (
  spot: Spot,
  failures: Few,
  idle_frames: Few,
  rivals: [(Third, Few); 8],
  extra_budget: Few,
) {
  var preview = strips(skin_count: 3, width: 1024, slots: 60)
  wanted = spot.key()
  Drive.bad_tiles = [wanted]
  for _ in 0..=failures {
    preview.look(wanted)
    expect preview.end_frame(budget: 1).ending == :failed_at(wanted)
  }

  Drive.bad_tiles = []
  for _ in 0..idle_frames { _ = preview.end_frame(budget: 0) }
  for frame, (skin, times) in rivals {
    preview.look(wanted)
    for k in 0..8 {
      preview.look(Key { skin, level: 0, column: (frame + 1) * 8 + k }, times)
    }

    _ = preview.end_frame(budget: 1 + extra_budget)
  }

  expect preview.is_loaded(wanted)
}

// A plain version of a pool's loading. It has just the slots that no coarsest tile keeps.
type Model { slots: List<ModelSlot>, failures: Map<Key, Int> = Map(), frame_number: Int = 0 }

// `last_used` is a frame's number, and how many of its samples used the tile or missed it.
data ModelSlot { key: Key? = none, last_used: (Int, Int) = (-1, 0) }

fn Model.slot_of(self, key: Key) -> Size? { @slots.find_where(slot => slot.key == key) }

fn Model.slot_used_for(self, key: Key) -> Size? {
  @slot_of(key) else @slot_of(Key { ..key, column: key.column / 2, level: key.level + 1 })
}

fn Model.run(edit self, frame: Frame) -> Outcome {
  @frame_number += 1
  samples = frame.samples()
  view = Set.of(samples).keys()
  view_fits = view.size <= @slots.size
  missed = view.filter(key => @slot_of(key) is none)
  uses = List.filled_by(@slots.size, at => samples.count(key => @slot_used_for(key) == at))
  var free = List
    .filled_by(@slots.size, at => at)
    .filter(at => not (view_fits and view.any(key => @slot_of(key) == at)))
    .sorted_by(at => (uses[at], @slots[at].last_used))
  for at, count in uses {
    if count > 0 { @slots[at].last_used = (@frame_number, count) }
  }

  var tried = List<Key>(), failed = List<Key>()
  for key in missed.sorted_by(key => @place_in_line(key, samples)) {
    misses = samples.count(other => other == key)
    if tried.size == frame.budget or free.is_empty() { break }
    if failed.any(other => other.skin == key.skin) { continue }
    if not view_fits and misses <= uses[free[0]] { continue }
    tried.push(key)
    if frame.can_read(key) {
      @slots[free.remove(0)] = ModelSlot { key, last_used: (@frame_number, misses) }
      @failures[key] = 0
    } else {
      failed.push(key)
      @failures.increment(key)
    }
  }

  report = FrameReport { missing: missed.size, loaded: tried.size }
  Outcome {
    tried,
    ending: if failed.is_empty() { :reported(report) } else { :failed_at(failed[0]) },
  }
}

fn Model.place_in_line(self, key: Key, samples: [Key]) -> List<Int> {
  failures = @failures.get(key) else 0
  is_ahead = failures > 0 and @frame_number % 8 == 0
  [
    Int(not is_ahead),
    failures,
    -samples.count(other => other == key),
    key.skin,
    -key.level,
    key.column,
  ]
}

test "a pool reads, evicts and fails just as a plain version does" (
  extra_slots: Few,
  frames: [Frame; 6],
) {
  spare_slots = 1 + extra_slots * 2
  var preview = three_skins(spare_slots)
  var model = Model { slots: List.filled(spare_slots, ModelSlot {}) }
  for at in 0..18 {
    frame = frames[at % frames.size]
    expect preview.run(frame) == model.run(frame)
    for skin in 0..3 {
      for tile in 0..6 {
        key = Spot { skin, tile }.key()
        expect preview.is_loaded(key) == (model.slot_of(key) is not none)
      }
    }
  }
}
