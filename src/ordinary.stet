// Decides which tiles an ordinary frame loads, and into which slots. A request's worth is the
// number of samples that missed its tile.

import ./occupancy { Victim }
import ./requests { Load, Request, is_more_wanted }

// Pairs the most wanted tiles with the least used slots. It gives one load at a time, since the
// next depends on whether that tile could be read.
pub type OrdinaryPlan {
  // The view fits if each missing tile can have a slot whose tile no sample asked for. Then only
  // those slots are taken, however many samples fell back on them.
  view_fits: Bool,
  queue: Heap<Request>,
  free: Heap<Victim>,

  // The requests that left the queue because they weren't worth a slot.
  passed_over: ProofOnly<List<Request>> = proof_only([]),
}
  claim is_heap(@queue.items(), is_more_wanted) and is_heap(@free.items(), goes_first)
  claim if @view_fits { @queue.size <= @free.size }
  claim every request in @passed_over {
    not @view_fits and every victim in @free.items() { request.worth <= victim.uses }
  }

// The tile was missed and hasn't arrived.
spec fn OrdinaryPlan.is_waiting(self, request: Request) -> Bool {
  @queue.items().has(request) or @passed_over.has(request)
}

// It may still be tried, since none of its skin's reads has failed in this frame.
spec fn OrdinaryPlan.may_try(self, request: Request, failed_skins: Set<Size>) -> Bool {
  @is_waiting(request) and not failed_skins.has(request.skin)
}

// The slot may still be given to a tile.
pub spec fn OrdinaryPlan.is_free(self, victim: Victim) -> Bool { @free.items().has(victim) }

// `next` has just returned this.
pub spec fn OrdinaryPlan.is_next(self, load: Load) -> Bool {
  @queue.peek() == load.request and @free.peek() == load.victim
}

pub fn OrdinaryPlan.new(take requests: List<Request>, take victims: List<Victim>) -> OrdinaryPlan {
  spec fits = (old requests).size <= (old victims).count(victim => not victim.is_asked_for)
  claim result.view_fits == fits
  claim every request: Request { result.is_waiting(request) == (old requests).has(request) }

  // A view that fits loses no tile that it asked for.
  claim every victim: Victim {
    result.is_free(victim) == ((old victims).has(victim) and not (fits and victim.is_asked_for))
  }

  view_fits = requests.size <= victims.count(victim => not victim.is_asked_for)
  if view_fits { victims.retain(victim => not victim.is_asked_for) }

  OrdinaryPlan {
    view_fits,
    queue: Heap.of(requests, is_more_wanted),
    free: Heap.of(victims, goes_first),
  }
}

// Returns the load to try now, or none if nothing more is worth loading. It leaves out the tiles
// of `failed_skins`.
pub fn OrdinaryPlan.next(edit self, failed_skins: Set<Size>) -> Load? {
  claim @view_fits == old @view_fits and identical(@free, old @free)
  claim every request: Request {
    @may_try(request, failed_skins) == (old self).may_try(request, failed_skins)
  }

  claim if result is some(load) {
    @is_next(load) and @may_try(load.request, failed_skins) and @is_free(load.victim)
  }

  // Its tile will count as used by the samples that missed it.
  claim if result is some(load) { load.uses == load.request.worth }

  // No readable tile is passed over for one that was missed less, unless that's due a retry.
  claim every request: Request {
    if result is some(load)
        and @may_try(request, failed_skins)
        and request.standing.failed_reads == 0 {
      load.request.standing.is_due_a_retry() or load.request.worth >= request.worth
    }
  }

  // Of the tiles that are worth the slot, those that are due a retry go first. Apart from that, one
  // whose reads have failed more often is never tried before another.
  claim every request: Request {
    if result is some(load)
        and @may_try(request, failed_skins)
        and (@view_fits or request.worth > load.victim.uses) {
      if load.request.standing.is_due_a_retry() == request.standing.is_due_a_retry() {
        load.request.standing.failed_reads <= request.standing.failed_reads
      } else {
        load.request.standing.is_due_a_retry()
      }
    }
  }

  // It only runs out if no waiting tile is worth a slot that's left. So a view that fits never
  // stays blurred while there's budget.
  claim every request: Request {
    if result is none and @may_try(request, failed_skins) {
      not @view_fits and every victim in @free.items() { request.worth <= victim.uses }
    }
  }

  // Without this, a view that needs more than the pool would trade the same tiles forever.
  claim if result is some(load) { @view_fits or load.request.worth > load.victim.uses }

  victim = try @free.peek()
  while @queue.peek() is some(request) {
    decreases @queue.size
    invariant every other: Request {
      @may_try(other, failed_skins) == (old self).may_try(other, failed_skins)
    }

    if not failed_skins.has(request.skin) {
      if @view_fits or request.worth > victim.uses {
        return Load { request, victim, uses: request.worth }
      }

      @passed_over = proof_only(@passed_over + [request])
    }

    @queue.pop(is_more_wanted)
  }

  none
}

// Takes note that the load from `next` has arrived.
pub fn OrdinaryPlan.record_arrival(edit self, load: Load) {
  proved require @is_next(load)
  claim @view_fits == old @view_fits
  claim every request: Request {
    request == load.request or @is_waiting(request) == (old self).is_waiting(request)
  }

  claim every victim: Victim {
    victim == load.victim or @is_free(victim) == (old self).is_free(victim)
  }

  @queue.pop(is_more_wanted)
  @free.pop(goes_first)
}

fn goes_first(a: Victim, b: Victim) -> Bool { a.rank() < b.rank() }
