// The plan for either kind of frame, so that one loop keeps the budget and handles failed reads.

import ./gradual { GradualPlan }
import ./occupancy { Victim }
import ./planning { Load, Plan }

pub type FramePlan = ordinary(Plan) | gradual(GradualPlan)

// The loads that have been tried, including those that failed.
pub fn FramePlan.reads(self) -> Size {
  match self {
    :ordinary(plan) => plan.reads
    :gradual(plan) => plan.reads
  }
}

// One of the skin's reads has failed in this frame.
pub spec fn FramePlan.has_failed(self, skin: Size) -> Bool {
  match self {
    :ordinary(plan) => plan.failed_skins.has(skin)
    :gradual(plan) => plan.failed_skins.has(skin)
  }
}

// The slot may still be given to a tile.
pub spec fn FramePlan.is_free(self, victim: Victim) -> Bool {
  match self {
    :ordinary(plan) => plan.is_free(victim)
    :gradual(plan) => plan.is_free(victim)
  }
}

// Returns the load to try now, or none if nothing more is worth loading.
pub fn FramePlan.next(edit self) -> Load? {
  match edit self {
    :ordinary(plan) => plan.next()
    :gradual(plan) => plan.next()
  }
}

// Takes note of how the load from `next` went.
pub fn FramePlan.record(edit self, load: Load, has_arrived: Bool) {
  proved require if self is :ordinary(plan) { plan.is_next(load) }

  match edit self {
    :ordinary(plan) => plan.record(load, has_arrived)
    :gradual(plan) => plan.record(load, has_arrived)
  }
}
