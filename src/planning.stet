// Decides which tiles to load between frames, and into which slots.

import ./occupancy { Victim, goes_first }

// A tile that was missed. `skin` is its skin's position in the pool, and `index` its own in the
// skin.
pub data Request { skin: Size, index: Size, misses: Size, failed_reads: Int }

pub data Load { request: Request, victim: Victim }

// Pairs the most wanted tiles with the least used slots.
pub fn plan(take requests: List<Request>, take victims: Heap<Victim>, budget: Size) -> List<Load> {
  claim result.size <= budget
  claim every load in result { (old victims).items().has(load.victim) }

  // Without this, a view that needs more than the pool would trade the same tiles forever.
  claim every load in result { load.request.misses > load.victim.uses }

  var queue = Heap.of(requests, is_more_wanted), free = victims, loads = List<Load>()
  while loads.size < budget {
    decreases queue.size

    request = queue.pop(is_more_wanted) else break
    victim = free.peek() else break
    if request.misses > victim.uses {
      loads.push(Load { request, victim })
      free.pop(goes_first)
    }
  }

  loads
}

// A tile that couldn't be read waits behind the others, or it could spoil every frame's loading. A
// tie goes to the skin that was added first, and then to the coarser tile, whose index is lower.
fn is_more_wanted(a: Request, b: Request) -> Bool {
  (a.failed_reads, -a.misses, a.skin, a.index) < (b.failed_reads, -b.misses, b.skin, b.index)
}
