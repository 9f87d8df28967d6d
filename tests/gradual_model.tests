// Drives a pool through both kinds of frame, and compares it with a plain version that finds every
// gain and cost by taking all of the frame's samples again.

import random
import skins { FrameReport }
import ./preview { Drive, FakeDrive, Key, Outcome, Preview, tile_size }

with Drive = FakeDrive {}

// A skin's finest level has that many columns and rows of tiles.
data Shape { columns: Int, rows: Int, coarsest: Int }

const shapes = [
  Shape { columns: 16, rows: 1, coarsest: 4 },
  Shape { columns: 5, rows: 3, coarsest: 3 },
  Shape { columns: 2, rows: 4, coarsest: 2 },
]

fn Shape.size(self) -> (Int, Int) { (@columns * tile_size, @rows * tile_size) }

// A tile and those that cover it, from the finest, leaving out the coarsest.
fn covering(key: Key) -> List<Key> {
  List.filled_by(shapes[key.skin].coarsest - key.level, up => {
    Key { ..key, level: key.level + up, row: key.row >> up, column: key.column >> up }
  })
}

fn coarsest_of(skin: Int) -> Key { Key { skin, level: shapes[skin].coarsest, column: 0 } }

// The level that a sample gets.
fn level_of(key: Key, loaded: [Key?]) -> Int {
  covering(key).first_where(tile => loaded.has(tile))?.level else shapes[key.skin].coarsest
}

fn blur(view: [Key], loaded: [Key?]) -> Int { view.sum(key => level_of(key, loaded) - key.level) }

// `uses` is this frame's samples, and `last_used` is an earlier frame's number and its samples.
data Usage { uses: Int = 0, last_used: (Int, Int) = (-1, 0) }

// The lists have an item for each slot that no coarsest tile keeps.
type Model {
  loaded: List<Key?>,
  usage: List<Usage>,
  failures: Map<Key, Int> = Map(),
  stale: Set<Key> = Set(),
  frame_number: Int = 1,

  // The tiles that this frame's samples asked for, and those that they missed.
  view: List<Key> = [],
  missed: List<Key> = [],
}

fn Model.sample(edit self, key: Key) -> Int {
  level = level_of(key, @loaded)
  @view.push(key)
  if level > key.level { @missed.push(key) }
  if covering(key).get(level - key.level) is some(tile) {
    @usage[@loaded.find(tile) else panic("it's loaded")].uses += 1
  }

  level
}

fn Model.slots(self) -> List<Size> { List.filled_by(@loaded.size, at => Size(at)) }
fn Model.rank(self, at: Size) -> (Int, (Int, Int)) { (@usage[at].uses, @usage[at].last_used) }

fn Model.add_skin(edit self) {
  at = @slots().min_by(at => @rank(at)) else panic("there's a slot")
  _ = (@loaded.remove(at), @usage.remove(at))
}

fn Model.drop(edit self, key: Key) -> Bool {
  if key == coarsest_of(key.skin) { @stale.add(key) }
  at = @loaded.find(key) else return false
  (@loaded[at], @usage[at]) = (none, Usage {})
  true
}

// A tile that's worth the slot `at`, or a stale one, which needs none. `samples` would count as its
// uses.
data Choice { key: Key, want: Int = 0, samples: Int = 0, at: Size? = none }

fn Model.gradual_choice(self, key: Key) -> Choice? {
  arrived = @loaded + [key]
  gain = blur(@view, @loaded) - blur(@view, arrived)
  if gain == 0 { return none }

  after = @slots().map(at => blur(@view, @loaded[..at] + arrived[at + 1..]))
  at = try @slots().min_by(at => (after[at], @rank(at)))
  cost = after[at] - blur(@view, arrived)
  samples = @view.count(asked => level_of(asked, arrived) < level_of(asked, @loaded))
  if gain > cost { Choice { key, want: gain, samples, at } } else { none }
}

// `free` is the slots that may still be taken.
fn Model.ordinary_choice(self, key: Key, free: [Size], view_fits: Bool) -> Choice? {
  misses = @missed.count(other => other == key)
  at = try free.min_by(at => @rank(at))
  if misses == 0 or @loaded.has(key) or (not view_fits and misses <= @usage[at].uses) {
    return none
  }

  Choice { key, want: misses, samples: misses, at }
}

fn Model.place_in_line(self, choice: Choice) -> List<Int> {
  Key { skin, level, row, column } = choice.key
  failures = @failures.get(choice.key) else 0
  is_ahead = failures > 0 and @frame_number % 8 == 0
  is_stale = @stale.has(choice.key)
  [Int(not is_ahead), failures, Int(not is_stale), -choice.want, skin, -level, row, column]
}

fn Model.end_frame(edit self, frame: Frame) -> Outcome {
  missing = Set.of(@missed).size
  tiles = Set.of(@view.flat_map(covering)).keys()
  unasked = @slots().filter(at => not @view.any(key => @loaded[at] == key))
  view_fits = missing <= unasked.size
  var free = if view_fits { unasked } else { @slots() }, tried = List<Key>(), failed = List<Key>()
  while tried.size < frame.budget {
    choices = (tiles + @stale.keys())
      .filter(key => not failed.any(other => other.skin == key.skin))
      .filter_map(key => {
        if @stale.has(key) { return Choice { key } }
        if frame.gradually { @gradual_choice(key) } else { @ordinary_choice(key, free, view_fits) }
      })

    Choice { key, samples, at, .. } = choices.min_by(choice => @place_in_line(choice)) else break
    tried.push(key)
    if frame.can_read(key) {
      @failures[key] = 0
      _ = @stale.swap_remove(key)
      slot = at else continue
      @loaded[slot] = key
      @usage[slot] = Usage { uses: samples, last_used: (@frame_number, samples) }
      free.retain(other => other != slot)
    } else {
      failed.push(key)
      @failures.increment(key)
    }
  }

  for edit usage in @usage {
    if usage.uses > 0 { usage = Usage { last_used: (@frame_number, usage.uses) } }
  }

  (@frame_number, @view, @missed) = (@frame_number + 1, [], [])
  report = FrameReport { missing, loaded: tried.size }
  Outcome {
    tried,
    ending: if failed.is_empty() { :reported(report) } else { :failed_at(failed[0]) },
  }
}

// If `add_at` is a position in the view, the last skin is added just before that sample.
data Frame {
  view: List<Key>,
  budget: Size,
  gradually: Bool,
  dead_skins: List<Int>,
  bad_tiles: List<Key>,
  add_at: Int,
}

fn Frame.can_read(self, key: Key) -> Bool {
  not @dead_skins.has(key.skin) and not @bad_tiles.has(key)
}

fn random_key(edit rng: random.Rng, skin_count: Int) -> Key {
  skin = rng.below(skin_count)
  shape = shapes[skin]
  finest = Key { skin, level: 0, row: rng.below(shape.rows), column: rng.below(shape.columns) }
  covering(finest)[if rng.below(3) == 0 { rng.below(shape.coarsest) } else { 0 }]
}

// Half of the views are the same as the one before, so that a pool also gets to settle.
fn random_frame(
  edit rng: random.Rng,
  skin_count: Int,
  last_view: [Key],
  has_faults: Bool,
) -> Frame {
  var view = copy last_view
  if view.is_empty() or rng.below(2) == 0 {
    view.truncate(rng.below(view.size + 1))
    for _ in 0..=rng.below(6) {
      view.grow_by(1 + rng.below(3), random_key(edit rng, skin_count))
    }

    rng.shuffle(edit view)
  }

  wanted = view.flat_map(covering)
  bad_coarsest = [0, 1, 2].map(coarsest_of).filter(_ => has_faults and rng.below(3) == 0)
  Frame {
    view,
    budget: rng.below(7),
    gradually: rng.below(4) > 0,
    dead_skins: [0, 1, 2].filter(_ => has_faults and rng.below(6) == 0),
    bad_tiles: wanted.filter(_ => has_faults and rng.below(12) == 0) + bad_coarsest,
    add_at: rng.below(view.size * 8),
  }
}

// Now and then, drops a tile that covers one of the view's, or else any tile, or a coarsest one.
fn drop_some(edit rng: random.Rng, edit preview: Preview, edit model: Model, view: [Key]) {
  while rng.below(8) == 0 {
    choices = view.flat_map(covering) + [random_key(edit rng, preview.handles.size)]
    key = choices[rng.below(choices.size)]
    expect preview.drop(key) == model.drop(key)
  }

  if rng.below(10) == 0 {
    key = coarsest_of(rng.below(preview.handles.size))
    expect preview.drop(key) == model.drop(key)
  }
}

fn compare(seed: Int, spare_slots: Int, has_faults: Bool, has_drops: Bool) {
  var rng = random.new(seed), view = List<Key>()
  var preview = Preview([shapes[0].size(), shapes[1].size()], slots: 2 + spare_slots)
  var model = Model {
    loaded: List.filled(spare_slots, none),
    usage: List.filled(spare_slots, Usage {}),
  }

  for _ in 0..26 {
    frame = random_frame(edit rng, preview.handles.size, view, has_faults)
    (view, Drive.dead_skins, Drive.bad_tiles) = (frame.view, frame.dead_skins, frame.bad_tiles)
    for at, key in view {
      if at == frame.add_at and preview.handles.size < shapes.size {
        preview.add(shapes[2].size().0, shapes[2].size().1)
        model.add_skin()
      }

      expect preview.draw([key]) == [model.sample(key)]
      if has_drops { drop_some(edit rng, edit preview, edit model, view) }
    }

    before = copy model.loaded
    outcome = preview.end_frame(frame.budget, frame.gradually)
    expect outcome == model.end_frame(frame)
    for key in before.filter_map(key => key) + outcome.tried {
      expect preview.is_loaded(key) == (model.loaded.has(key) or key == coarsest_of(key.skin))
    }
  }
}

type SpareSlots = Int where 1 <= it <= 10

test "both kinds of frame read, evict and fail just as a plain version does" (
  seed: u16,
  spare_slots: SpareSlots,
  has_faults: Bool,
) {
  set_time_limit(120s)
  compare(seed, spare_slots, has_faults, has_drops: false)
}

test "and so they do when tiles are dropped among their samples" (
  seed: u16,
  spare_slots: SpareSlots,
  has_faults: Bool,
) {
  set_time_limit(120s)
  compare(seed, spare_slots, has_faults, has_drops: true)
}
