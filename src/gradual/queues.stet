// Keeps requests in order, and quickly finds the first that can pay a price.

import ../requests { Request, Standing, is_more_wanted }

// A request can pay what it's worth. Failed reads can put a tile ahead of one that can pay
// more, so there's a queue for each number of them. If a queue's first can't pay, none of it can.
pub type Queues {
  // These are in order of standing. Empty queues bring their number up to a power of two.
  standings: List<Standing>,
  queues: List<Heap<Request>>,

  // A binary tree of the most that any request can pay. Its root is at 1, the children of k are at
  // 2k and 2k + 1, and its second half has a leaf for each queue.
  most: List<Size>,
}

// It only takes requests that have one of these standings.
pub fn Queues.new(take standings: List<Standing>) -> Queues {
  standings.sort()
  standings.dedup()
  leaves = 1 << (standings.size - 1).bit_width()
  queues = List.filled_by(leaves, _ => Heap<Request>())
  Queues { standings, queues, most: List.filled(2 * leaves, Size(0)) }
}

// Returns the first request that can pay more than the price.
pub fn Queues.first_above(self, price: Size) -> Request? {
  if @most[1] <= price { return none }

  var k = 1
  while k < @queues.size {
    decreases @queues.size - k

    k = if @most[2 * k] > price { 2 * k } else { 2 * k + 1 }
  }

  @queues[k - @queues.size].peek()
}

pub fn Queues.push(edit self, request: Request) {
  at = @queue_for(request)
  @queues[at].push(request, is_more_wanted)
  @update(at)
}

// Takes out a request that `first_above` has just returned.
pub fn Queues.remove(edit self, request: Request) {
  at = @queue_for(request)
  @queues[at].pop(is_more_wanted)
  @update(at)
}

fn Queues.queue_for(self, request: Request) -> Size {
  @standings.partition_point(other => other < request.standing)
}

// Brings the tree up to date with a queue.
fn Queues.update(edit self, at: Size) {
  var k = @queues.size + at
  @most[k] = @queues[at].peek()?.worth else 0
  while k > 1 {
    decreases k

    k /= 2
    @most[k] = max(@most[2 * k], @most[2 * k + 1])
  }
}
