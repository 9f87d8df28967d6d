// The plan for either kind of frame, so that one loop keeps the budget and handles failed reads.

import ./gradual { GradualPlan }
import ./occupancy { Victim }
import ./planning { Load, Plan }

pub type FramePlan = ordinary(Plan) | gradual(GradualPlan)

// The loads that have been tried, including those that failed.
pub fn FramePlan.reads(self) -> Size {
  match self {
    :ordinary(plan) => plan.reads
    :gradual(plan) => plan.reads
  }
}

// One of the skin's reads has failed in this frame.
pub spec fn FramePlan.has_failed(self, skin: Size) -> Bool {
  match self {
    :ordinary(plan) => plan.failed_skins.has(skin)
    :gradual(plan) => plan.failed_skins.has(skin)
  }
}

// The slot may still be given to a tile.
pub spec fn FramePlan.is_free(self, victim: Victim) -> Bool {
  match self {
    :ordinary(plan) => plan.is_free(victim)
    :gradual(plan) => plan.is_free(victim)
  }
}

// The load is one that `next` could just have returned.
pub spec fn FramePlan.is_next(self, load: Load) -> Bool {
  match self {
    :ordinary(plan) => plan.is_next(load)
    :gradual(plan) => plan.is_free(load.victim)
  }
}

// Returns the load to try now, or none if nothing more is worth loading.
pub fn FramePlan.next(edit self) -> Load? {
  claim (any Plan.next returned answer { answer == result })
    or any GradualPlan.next returned answer { answer == result }
  claim @reads() == (old self).reads()
  claim every skin: Size { @has_failed(skin) == (old self).has_failed(skin) }
  claim every victim: Victim { @is_free(victim) == (old self).is_free(victim) }
  claim if result is some(load) {
    @is_next(load) and @is_free(load.victim) and not @has_failed(load.request.skin)
  }

  match edit self {
    :ordinary(plan) => plan.next()
    :gradual(plan) => plan.next()
  }
}

// Takes note of how the load from `next` went.
pub fn FramePlan.record(edit self, load: Load, has_arrived: Bool) {
  proved require @is_next(load)
  claim @reads() == (old self).reads() + 1
  claim every skin: Size {
    @has_failed(skin)
      == ((old self).has_failed(skin) or (skin == load.request.skin and not has_arrived))
  }

  claim every victim: Victim {
    if @is_free(victim) { (old self).is_free(victim) }
  }

  match edit self {
    :ordinary(plan) => plan.record(load, has_arrived)
    :gradual(plan) => plan.record(load, has_arrived)
  }
}
