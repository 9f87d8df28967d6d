// The plan for either kind of frame, so that one loop keeps the budget and handles failed reads. It
// fits the stale tiles in among those that need a slot.

import ./gradual { GradualPlan }
import ./occupancy { Victim }
import ./ordinary { OrdinaryPlan }
import ./requests { Load, Request, is_more_wanted }

// Chooses among the tiles that aren't loaded.
pub type Chooser = ordinary(OrdinaryPlan) | gradual(GradualPlan)

// A tile to read. A stale one has no victim, since it goes back into its own slot.
pub data Step { request: Request, victim: Victim?, uses: Size = 0 }

pub type FramePlan {
  pub readonly chooser: Chooser,

  // The stale tiles that haven't been tried.
  stale: Heap<Request>,

  // The reads that have been tried, including those that failed.
  pub readonly reads: Size = 0,

  // The skins that have had a read fail, which ends their loading for this frame.
  failed_skins: Set<Size> = Set(),
}

pub fn FramePlan.new(take chooser: Chooser, take stale: List<Request>) -> FramePlan {
  claim identical(result.chooser, old chooser)
    and result.reads == 0
    and result.failed_skins.is_empty()
  claim every request: Request {
    result.stale.items().has(request) == (old stale).has(request)
  }

  FramePlan { chooser, stale: Heap.of(stale, is_more_wanted) }
}

// One of the skin's reads has failed in this frame.
pub fn FramePlan.has_failed(self, skin: Size) -> Bool { @failed_skins.has(skin) }

// The slot may still be given to a tile.
pub spec fn FramePlan.is_free(self, victim: Victim) -> Bool {
  match @chooser {
    :ordinary(plan) => plan.is_free(victim)
    :gradual(plan) => plan.is_free(victim)
  }
}

// The request is for a stale tile that hasn't been tried.
pub spec fn FramePlan.is_waiting(self, request: Request) -> Bool {
  @stale.items().has(request) and not @has_failed(request.skin)
}

// One of those requests is the skin's.
pub spec fn FramePlan.awaits(self, skin: Size) -> Bool {
  any request: Request { @is_waiting(request) and request.skin == skin }
}

// The step is one that `next` could just have returned.
pub spec fn FramePlan.is_next(self, step: Step) -> Bool {
  victim = step.victim else return @stale.peek() == step.request
  match @chooser {
    :ordinary(plan) => plan.is_next(Load { request: step.request, victim, uses: step.uses })
    :gradual(plan) => plan.is_free(victim)
  }
}

// Returns the read to try now, or none if nothing more is worth reading.
pub fn FramePlan.next(edit self) -> Step? {
  claim @reads == old @reads
  claim every skin: Size { @has_failed(skin) == (old self).has_failed(skin) }
  claim every victim: Victim { @is_free(victim) == (old self).is_free(victim) }
  claim every request: Request { @is_waiting(request) == (old self).is_waiting(request) }
  claim if result is some(step) {
    @is_next(step)
      and not @has_failed(step.request.skin)
      and if step.victim is some(victim) { @is_free(victim) } else { @is_waiting(step.request) }
  }

  claim every request: Request {
    if result is none { not @is_waiting(request) }
  }

  // Any step but a stale tile's is the chooser's own answer, and so is running out.
  claim (result is some(step) and step.victim is none)
    or (any OrdinaryPlan.next returned answer { is_step_for(answer, result) })
    or any GradualPlan.next returned answer { is_step_for(answer, result) }

  reread = @first_stale().map(request => Step { request, victim: none })
  if reread is some(step) and not @has_rival_ahead_of(step.request) { return step }

  chosen = match edit @chooser {
    :ordinary(plan) => plan.next(@failed_skins)
    :gradual(plan) => plan.next(@failed_skins)
  }

  load = chosen else return reread
  Step { request: load.request, victim: load.victim, uses: load.uses }
}

spec fn is_step_for(answer: Load?, step: Step?) -> Bool {
  step
    == if answer is some(load) {
      Step { request: load.request, victim: load.victim, uses: load.uses }
    } else {
      none
    }
}

fn FramePlan.first_stale(edit self) -> Request? {
  while @stale.peek() is some(request) {
    decreases @stale.size

    if not @has_failed(request.skin) { return request }
    @stale.pop(is_more_wanted)
  }

  none
}

// A stale tile is wanted more than any other, so only failed reads can put one ahead of it.
fn FramePlan.has_rival_ahead_of(edit self, stale: Request) -> Bool {
  rival = match edit @chooser {
    :ordinary(plan) => plan.next(@failed_skins)?.request
    :gradual(plan) => plan.most_wanted(@failed_skins)
  }

  rival is some(request) and request.standing < stale.standing
}

// Takes note of how the step from `next` went.
pub fn FramePlan.record(edit self, step: Step, has_arrived: Bool) {
  proved require @is_next(step)
  claim @reads == old @reads + 1
  claim every skin: Size {
    @has_failed(skin)
      == ((old self).has_failed(skin) or (skin == step.request.skin and not has_arrived))
  }

  claim every victim: Victim {
    if @is_free(victim) { (old self).is_free(victim) }
  }

  claim every request: Request {
    (step.victim is none and request == step.request)
      or @is_waiting(request) == ((old self).is_waiting(request) and not @has_failed(request.skin))
  }

  // A failed read leaves its slot for the next tile, and the other skins' tiles still waiting.
  claim (has_arrived and step.victim is not none) or identical(@chooser, old @chooser)

  @reads += 1
  if not has_arrived {
    @failed_skins.add(step.request.skin)
    return
  }

  if step.victim is some(victim) {
    load = Load { request: step.request, victim, uses: step.uses }
    match edit @chooser {
      :ordinary(plan) => plan.record_arrival(load)
      :gradual(plan) => plan.record_arrival(load)
    }
  } else {
    @stale.pop(is_more_wanted)
  }
}
