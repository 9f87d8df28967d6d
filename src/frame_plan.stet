// The plan for either kind of frame, so that one loop keeps the budget and handles failed reads. It
// fits the stale tiles in among those that need a slot.

import ./gradual { GradualPlan }
import ./occupancy { Victim }
import ./ordinary { OrdinaryPlan }
import ./requests { Load, Standing }
import ./tiling { Layout, Tile }

// Chooses among the tiles that aren't loaded.
pub type Chooser = ordinary(OrdinaryPlan) | gradual(GradualPlan)

// A skin's coarsest tile, which has been dropped since it was last read.
pub data StaleTile { skin: Size, standing: Standing }

// One read. It either loads a tile into a victim's slot, or renews a stale tile in its own.
pub type Step = load(Load) | renew(StaleTile)

pub fn Step.skin(self) -> Size {
  match self {
    :load(load) => load.request.skin
    :renew(stale) => stale.skin
  }
}

// `layout` is its skin's.
pub fn Step.tile(self, layout: Layout) -> Tile {
  match self {
    :load(load) => layout.tile_at(load.request.index)
    :renew(_) => layout.coarsest_tile()
  }
}

pub type FramePlan {
  pub readonly chooser: Chooser,

  // The stale tiles that haven't been renewed.
  stale: Heap<StaleTile>,

  // The reads that have been tried, including those that failed.
  pub readonly reads: Size = 0,

  // The skins that have had a read fail, which ends their loading for this frame.
  pub readonly failed_skins: Set<Size> = Set(),
}

pub fn FramePlan.new(take chooser: Chooser, take stale: List<StaleTile>) -> FramePlan {
  claim identical(result.chooser, old chooser)
  claim result.reads == 0 and result.failed_skins.is_empty()
  claim every tile: StaleTile { result.is_waiting(tile) == (old stale).has(tile) }

  FramePlan { chooser, stale: Heap.of(stale, is_renewed_first) }
}

// The slot may still be given to a tile.
pub spec fn FramePlan.is_free(self, victim: Victim) -> Bool {
  match @chooser {
    :ordinary(plan) => plan.is_free(victim)
    :gradual(plan) => plan.is_free(victim)
  }
}

// The stale tile hasn't been tried, and still may be.
pub spec fn FramePlan.is_waiting(self, stale: StaleTile) -> Bool {
  @stale.items().has(stale) and not @failed_skins.has(stale.skin)
}

// One of those tiles is the skin's.
pub spec fn FramePlan.awaits(self, skin: Size) -> Bool {
  any stale: StaleTile { @is_waiting(stale) and stale.skin == skin }
}

// The step is one that `next` could just have returned.
pub spec fn FramePlan.is_next(self, step: Step) -> Bool {
  match step {
    :load(load) => match @chooser {
      :ordinary(plan) => plan.is_next(load)
      :gradual(plan) => plan.is_free(load.victim)
    }
    :renew(stale) => @stale.peek() == stale
  }
}

// Returns the read to try now, or none if nothing more is worth reading.
pub fn FramePlan.next(edit self) -> Step? {
  claim @reads == old @reads and identical(@failed_skins, old @failed_skins)
  claim every victim: Victim { @is_free(victim) == (old self).is_free(victim) }
  claim every stale: StaleTile { @is_waiting(stale) == (old self).is_waiting(stale) }
  claim if result is some(step) { @is_next(step) and not @failed_skins.has(step.skin()) }
  claim match result {
    some(:load(load)) => @is_free(load.victim) and is_choosers_answer(load)
    some(:renew(stale)) => @is_waiting(stale)
    none => is_choosers_answer(none) and every stale: StaleTile { not @is_waiting(stale) }
  }

  first_stale = @first_stale()
  if first_stale is some(stale) and not @has_rival_ahead_of(stale) { return Step.renew(stale) }

  chosen = match edit @chooser {
    :ordinary(plan) => plan.next(@failed_skins)
    :gradual(plan) => plan.next(@failed_skins)
  }

  if chosen is some(load) { Step.load(load) } else { Step.renew(try first_stale) }
}

spec fn is_choosers_answer(load: Load?) -> Bool {
  (any OrdinaryPlan.next returned answer { answer == load })
    or any GradualPlan.next returned answer { answer == load }
}

fn FramePlan.first_stale(edit self) -> StaleTile? {
  while @stale.peek() is some(stale) {
    decreases @stale.size

    if not @failed_skins.has(stale.skin) { return stale }
    @stale.pop(is_renewed_first)
  }

  none
}

// A stale tile is wanted more than any other, so only failed reads can put one ahead of it.
fn FramePlan.has_rival_ahead_of(edit self, stale: StaleTile) -> Bool {
  rival = match edit @chooser {
    :ordinary(plan) => plan.next(@failed_skins)?.request
    :gradual(plan) => plan.most_wanted(@failed_skins)
  }

  rival is some(request) and request.standing < stale.standing
}

// Takes note that the step from `next` has read its tile.
pub fn FramePlan.record_arrival(edit self, step: Step) {
  proved require @is_next(step)
  claim @reads == old @reads + 1 and identical(@failed_skins, old @failed_skins)
  claim every victim: Victim {
    if @is_free(victim) { (old self).is_free(victim) }
  }

  claim every stale: StaleTile {
    step == :renew(stale) or @is_waiting(stale) == (old self).is_waiting(stale)
  }

  @reads += 1
  match step {
    :load(load) => match edit @chooser {
      :ordinary(plan) => plan.record_arrival(load)
      :gradual(plan) => plan.record_arrival(load)
    }
    :renew(_) => { @stale.pop(is_renewed_first) }
  }
}

// Takes note that the step from `next` couldn't read its tile.
pub fn FramePlan.record_failure(edit self, step: Step) {
  claim @reads == old @reads + 1

  // It ends the loading of its own skin only, and leaves the slot for the next tile.
  claim every skin: Size {
    @failed_skins.has(skin) == ((old @failed_skins).has(skin) or skin == step.skin())
  }

  claim identical(@chooser, old @chooser) and identical(@stale, old @stale)

  @reads += 1
  @failed_skins.add(step.skin())
}

fn is_renewed_first(a: StaleTile, b: StaleTile) -> Bool {
  (a.standing, a.skin) < (b.standing, b.skin)
}
