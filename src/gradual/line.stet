// A line of tiles that are waiting to be read, which quickly finds the first that can pay a price.

import ../requests { Request, Standing, is_more_wanted }

// A request can pay what it's worth. Failed reads can put a tile ahead of one that can pay
// more, so there's a queue for each number of them. If a queue's first can't pay, none of it can.
pub type Line {
  // These are in the line's order. Empty queues bring their number up to a power of two.
  standings: List<Standing>,
  queues: List<Heap<Request>>,

  // A binary tree of the most that any request can pay. Its root is at 1, the children of k are at
  // 2k and 2k + 1, and its second half has a leaf for each queue.
  most: List<Size>,
}

// `failures` has each number of failed reads that a request may have, apart from 0.
pub fn Line.new(failures: [Size], frame_number: Size) -> Line {
  var standings = (failures + [0]).map(count => Standing(count, frame_number))
  standings.sort()
  standings.dedup()
  leaves = 1 << (standings.size - 1).bit_width()
  queues = List.filled_by(leaves, _ => Heap<Request>())
  Line { standings, queues, most: List.filled(2 * leaves, Size(0)) }
}

// Returns the first request that can pay more than the price.
pub fn Line.first_above(self, price: Size) -> Request? {
  if @most[1] <= price { return none }

  var k = 1
  while k < @queues.size {
    decreases @queues.size - k

    k = if @most[2 * k] > price { 2 * k } else { 2 * k + 1 }
  }

  @queues[k - @queues.size].peek()
}

pub fn Line.push(edit self, request: Request) {
  at = @queue_for(request)
  @queues[at].push(request, is_more_wanted)
  @update(at)
}

// Takes out a request that `first_above` has just returned.
pub fn Line.remove(edit self, request: Request) {
  at = @queue_for(request)
  @queues[at].pop(is_more_wanted)
  @update(at)
}

fn Line.queue_for(self, request: Request) -> Size {
  @standings.partition_point(other => other < request.standing)
}

// Brings the tree up to date with a queue.
fn Line.update(edit self, at: Size) {
  var k = @queues.size + at
  @most[k] = @queues[at].peek()?.worth else 0
  while k > 1 {
    decreases k

    k /= 2
    @most[k] = max(@most[2 * k], @most[2 * k + 1])
  }
}
