// Decides which tiles a gradual frame loads, and into which slots.

import ./blur { BlurTree, NodeId }
import ./indirection { Slot }
import ./occupancy { LastUse, Victim }
import ./planning { Load, Request, is_more_wanted }

// A slot, and the blur that taking it would add.
data Offer { cost: Size, victim: Victim }

// A slot whose tile is in the tree. Any other slot costs nothing.
data Holder { id: NodeId, victim: Victim }

// Gives each read to the tile with the most gain, of those that are worth a slot. Tiles wait in the
// same order as in an ordinary frame, so a request's `misses` is its tile's gain.
pub type GradualPlan {
  // The loads that have been tried, including those that failed.
  pub readonly reads: Size = 0,

  // The skins that have had a read fail in this frame.
  pub readonly failed_skins: Set<Size> = Set(),

  frame_number: Size,
  tree: BlurTree,
  holders: Map<Slot, Holder> = Map(),

  // The tiles whose last read failed, and how many did in a row. They stay out of the queue, so
  // that if its first tile has too little gain for a slot, the rest do too.
  failed_reads: Map<NodeId, Size> = Map(),

  // A tile or a slot is added again when its gain or cost changes, and what's out of date is
  // dropped once it comes first.
  queue: Heap<Request> = Heap(),
  offers: Heap<Offer> = Heap(),
}

// The slot may still be given to a tile.
pub spec fn GradualPlan.is_free(self, victim: Victim) -> Bool {
  (any offer in @offers.items() { offer.victim == victim })
    or any _, holder in @holders { holder.victim == victim }
}

// `failures` gives the failed reads in a row for a skin's position and a tile's index.
pub fn GradualPlan.new(
  take tree: BlurTree,
  victims: [Victim],
  frame_number: Size,
  failures: fn(Size, Size) -> Size,
) -> GradualPlan {
  var plan = GradualPlan { frame_number, tree }, held = Map<Slot, NodeId>()
  for id in 0..u32(plan.tree.nodes.size) {
    node = plan.tree.nodes[id]
    if node.slot is some(slot) { held[slot] = id }
    failed_reads = failures(node.skin, node.index)
    if failed_reads > 0 { plan.failed_reads[id] = failed_reads }
    plan.enqueue(id)
  }

  for victim in victims {
    if held.get(victim.slot) is some(id) { plan.holders[victim.slot] = Holder { id, victim } }
  }

  plan.offers = Heap.of(victims.map(victim => plan.offer_of(victim)), is_cheaper)
  plan
}

// Returns the load to try now, or none if no tile is worth a slot. Its request's `misses` is the
// samples that the tile would sharpen.
pub fn GradualPlan.next(edit self) -> Load? {
  var cheapest = try @first_offer()
  request = try @most_wanted(cheapest.cost)
  wanted = @tree.id_of(request.skin, request.index)
  for relative in @tree.relatives(wanted) {
    holder = @holder_of(relative) else continue
    offer = Offer { cost: @tree.cost_after(relative, wanted), victim: holder.victim }
    if is_cheaper(offer, cheapest) { cheapest = offer }
  }

  sharpened = @tree.nodes[wanted].samples
  Load { request: Request { ..request, misses: sharpened }, victim: cheapest.victim }
}

// Takes note of how the load from `next` went.
pub fn GradualPlan.record(edit self, load: Load, has_arrived: Bool) {
  @reads += 1
  if not has_arrived {
    @failed_skins.add(load.request.skin)
    return
  }

  id = @tree.id_of(load.request.skin, load.request.index)
  last_used = LastUse { frame: @frame_number, samples: load.request.misses }
  victim = Victim { ..load.victim, uses: last_used.samples, last_used }
  evicted = @holders.put(victim.slot, Holder { id, victim })
  _ = @failed_reads.swap_remove(id)
  @tree.load(id, victim.slot)
  if evicted is some(holder) {
    @tree.evict(holder.id)
    @refresh_around(holder.id)
  }

  @refresh_around(id)
}

// The first in line of the tiles that are worth a slot. `price` is the cost of the cheapest slot
// for a tile that's no relative of the one in it.
fn GradualPlan.most_wanted(edit self, price: Size) -> Request? {
  var line = @failed_reads.filter_map((id, _) => @request_for(id))
  if @first_queued() is some(request) { line.push(request) }

  var best: Request? = none
  for request in line {
    if request.misses > price { best = first_of(request, best) }
  }

  if line.all(request => first_of(request, best) == best) { return best }

  // A tile that can't pay that may still be worth a relative's slot, which costs it less.
  for _, holder in @holders {
    @tree.each_heir(holder.id, heir => {
      if @request_for(heir) is some(request) { best = first_of(request, best) }
    })
  }

  best
}

fn first_of(request: Request, other: Request?) -> Request {
  if other is some(rival) and is_more_wanted(rival, request) { rival } else { request }
}

fn GradualPlan.first_queued(edit self) -> Request? {
  while @queue.peek() is some(request) {
    decreases @queue.size

    if @request_for(@tree.id_of(request.skin, request.index)) == request { return request }
    @queue.pop(is_more_wanted)
  }

  none
}

fn GradualPlan.first_offer(edit self) -> Offer? {
  while @offers.peek() is some(offer) {
    decreases @offers.size

    if @offer_of(offer.victim) == offer { return offer }
    @offers.pop(is_cheaper)
  }

  none
}

// Brings the heaps up to date with a tile's arrival or eviction.
fn GradualPlan.refresh_around(edit self, changed: NodeId) {
  for id in @tree.relatives(changed) + [changed] {
    if @holder_of(id) is some(holder) { @offers.push(@offer_of(holder.victim), is_cheaper) }
    @enqueue(id)
  }
}

fn GradualPlan.enqueue(edit self, id: NodeId) {
  if @request_for(id) is some(request) and request.failed_reads == 0 {
    @queue.push(request, is_more_wanted)
  }
}

// It's none if the tile has no gain, or its skin's loading has ended.
fn GradualPlan.request_for(self, id: NodeId) -> Request? {
  node = @tree.nodes[id]
  gain = @tree.gain(id)
  if gain == 0 or @failed_skins.has(node.skin) { return none }

  failed_reads = @failed_reads.get(id) else 0
  is_due_a_retry = planning.is_due_a_retry(failed_reads, @frame_number)
  Request { skin: node.skin, index: node.index, misses: gain, failed_reads, is_due_a_retry }
}

// The offer of the victim's slot as it is now, which may have been given another tile since.
fn GradualPlan.offer_of(self, victim: Victim) -> Offer {
  holder = @holders.get(victim.slot) else return Offer { cost: 0, victim }
  Offer { cost: @tree.cost(holder.id), victim: holder.victim }
}

// It's none if the tile isn't loaded, or is a coarsest one.
fn GradualPlan.holder_of(self, id: NodeId) -> Holder? { @holders.get(try @tree.nodes[id].slot) }

fn is_cheaper(a: Offer, b: Offer) -> Bool { (a.cost, a.victim.rank()) < (b.cost, b.victim.rank()) }
