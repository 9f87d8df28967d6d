// Decides which tiles to load between frames, and into which slots.

import ./occupancy { Victim }

// A tile that was missed. `skin` is its skin's position in the pool, and `index` its own in the
// skin.
pub data Request { skin: Size, index: Size, misses: Size, failed_reads: Size }

pub data Load { request: Request, victim: Victim }

// Pairs the most wanted tiles with the least used slots.
//
// The view fits if each missing tile can have a slot whose tile no sample asked for. Then only
// those slots are taken, however many samples fell back on them.
pub fn plan(take requests: List<Request>, take victims: List<Victim>, budget: Size) -> List<Load> {
  spec fits = (old requests).size <= (old victims).count(victim => not victim.is_asked_for)
  claim result.size <= budget
  claim every load in result {
    (old requests).has(load.request) and (old victims).has(load.victim)
  }

  // No readable tile is passed over for one that was missed less.
  claim every request in old requests {
    loads_tile(result, request) or is_outranked(request, result)
  }

  // A tile whose reads have failed more often is never tried before one that was worth its slot.
  claim every request in old requests { is_not_kept_waiting(request, result, fits) }

  // The budget is only left unused if no tile that's still missing is worth a slot that's left.
  claim result.size == budget or every request in old requests {
    loads_tile(result, request)
      or every victim in old victims { takes_slot(result, victim) or request.misses <= victim.uses }
  }

  // A view that fits never stays blurred while there's budget, and loses no tile that it asked for.
  claim if fits {
    result.size == min(budget, (old requests).size)
      and every load in result { not load.victim.is_asked_for }
  }

  // Without this, a view that needs more than the pool would trade the same tiles forever.
  claim fits or every load in result { load.request.misses > load.victim.uses }

  view_fits = requests.size <= victims.count(victim => not victim.is_asked_for)
  if view_fits { victims.retain(victim => not victim.is_asked_for) }

  var queue = Heap.of(requests, is_more_wanted), free = Heap.of(victims, goes_first)
  var loads = List<Load>()
  while loads.size < budget {
    decreases queue.size
    invariant is_heap(queue.items(), is_more_wanted) and is_heap(free.items(), goes_first)
    invariant every request in queue.items() { (old requests).has(request) }
    invariant every victim in free.items() {
      (old victims).has(victim) and not (fits and victim.is_asked_for)
    }

    invariant every load in loads {
      every waiting in queue.items() { not is_more_wanted(waiting, load.request) }
    }

    // A request that was passed over isn't worth any slot that's left, so later ones outrank it.
    invariant every request in old requests {
      queue.items().has(request)
        or loads_tile(loads, request)
        or (not fits
          and is_outranked(request, loads)
          and every victim in free.items() { request.misses <= victim.uses })
    }

    invariant fits
      or every victim in old victims { free.items().has(victim) or takes_slot(loads, victim) }
    invariant if fits {
      queue.size <= free.size and loads.size + queue.size == (old requests).size
    }

    request = queue.pop(is_more_wanted) else break
    victim = free.peek() else break
    if view_fits or request.misses > victim.uses {
      loads.push(Load { request, victim })
      free.pop(goes_first)
    }
  }

  loads
}

// A tile that couldn't be read waits behind the others, or it could spoil every frame's loading. A
// tie goes to the skin that was added first, and then to the coarser tile, whose index is lower.
fn is_more_wanted(a: Request, b: Request) -> Bool {
  (a.failed_reads, -a.misses, a.skin, a.index) < (b.failed_reads, -b.misses, b.skin, b.index)
}

fn goes_first(a: Victim, b: Victim) -> Bool { a.rank() < b.rank() }

spec fn loads_tile(loads: [Load], request: Request) -> Bool {
  any load in loads { load.request == request }
}

spec fn is_outranked(request: Request, loads: [Load]) -> Bool {
  request.failed_reads > 0 or every load in loads { load.request.misses >= request.misses }
}

spec fn takes_slot(loads: [Load], victim: Victim) -> Bool {
  any load in loads { load.victim == victim }
}

spec fn is_not_kept_waiting(request: Request, loads: [Load], view_fits: Bool) -> Bool {
  every at, load in loads {
    load.request.failed_reads <= request.failed_reads
      or (not view_fits and request.misses <= load.victim.uses)
      or loads_tile(loads[..at], request)
  }
}
