// Decides which tiles a gradual frame loads, and into which slots.

import ./gradual/blur { BlurTree, NodeId }
import ./gradual/heirs { Heirs }
import ./indirection { Slot }
import ./gradual/line { Line }
import ./occupancy { LastUse, Victim }
import ./requests { Load, Request, Standing, is_more_wanted }

// A slot, and the blur that taking it would add.
data Offer { cost: Size, victim: Victim }

// A slot whose tile is in the tree. Any other slot costs nothing.
data Holder { id: NodeId, victim: Victim }

// Gives each read to the tile with the most gain, of those that are worth a slot. Tiles wait in the
// same order as in an ordinary frame, but a request's worth is its tile's gain.
pub type GradualPlan {
  frame_number: Size,
  tree: BlurTree,
  holders: Map<Slot, Holder>,

  // Most frames have cheap slots to spare, so heirs are only followed once they first matter.
  heirs: Heirs? = none,

  // The tiles whose last read failed, and how many did in a row.
  failed_reads: Map<NodeId, Size>,

  // A tile or a slot is added again when its gain or cost changes, and what's out of date is
  // dropped once it comes first.
  line: Line,
  heir_line: Heap<Request> = Heap(),
  offers: Heap<Offer> = Heap(),

  // The gain that each tile is in `line` with, or 0. A load lessens the gains of all the tiles
  // under it, so those keep their places until they come first, and only then move back.
  gains_in_line: List<Size>,

  // The slots that the plan was given. It never offers another, such as a coarsest tile's.
  slots: ProofOnly<List<Slot>>,
}
  claim every offer in @offers.items() { @slots.has(offer.victim.slot) }
  claim every _, holder in @holders { @slots.has(holder.victim.slot) }

// A slot stays on offer even once a tile has arrived in it.
pub spec fn GradualPlan.is_free(self, victim: Victim) -> Bool { @slots.has(victim.slot) }

// `failures_of` takes a skin and a tile's index, and says how many of its reads have failed in a
// row.
pub fn GradualPlan.new(
  take tree: BlurTree,
  victims: [Victim],
  frame_number: Size,
  failures_of: fn(Size, Size) -> Size,
) -> GradualPlan {
  claim every victim: Victim {
    result.is_free(victim) == victims.any(given => given.slot == victim.slot)
  }

  var failed_reads = Map<NodeId, Size>()
  for id, node in tree.nodes {
    failures = failures_of(node.skin, node.index)
    if failures > 0 { failed_reads[u32(id)] = failures }
  }

  holders = holders_among(victims, tree)
  spec slots = victims.map(victim => victim.slot)
  line = Line(failed_reads.values(), frame_number)
  gains_in_line = List.filled(tree.nodes.size, Size(0))
  var plan = GradualPlan {
    frame_number,
    tree,
    holders,
    failed_reads,
    line,
    gains_in_line,
    slots: proof_only(slots),
  }

  for id in 0..u32(plan.tree.nodes.size) { plan.enqueue(id) }
  for victim in victims { plan.offer(victim) }
  plan
}

fn holders_among(victims: [Victim], tree: BlurTree) -> Map<Slot, Holder> {
  claim every _, holder in result { victims.has(holder.victim) }

  var ids = List<NodeId?>(), holders = Map<Slot, Holder>()
  for id, node in tree.nodes {
    slot = node.slot else continue
    ids.grow_to(Int(slot) + 1, none)
    ids[slot] = u32(id)
  }

  holders.reserve(min(victims.size, tree.nodes.size))
  for victim in victims {
    if victim.slot < ids.size and ids[victim.slot] is some(id) {
      holders[victim.slot] = Holder { id, victim }
    }
  }

  holders
}

// Returns the load to try now, or none if no tile is worth a slot. It leaves out the tiles of
// `failed_skins`.
pub fn GradualPlan.next(edit self, failed_skins: Set<Size>) -> Load? {
  claim every victim: Victim { @is_free(victim) == (old self).is_free(victim) }
  claim if result is some(load) {
    @is_free(load.victim) and not failed_skins.has(load.request.skin)
  }

  request = try @most_wanted(failed_skins)
  var cheapest = try @first_offer()
  wanted = @tree.id_of(request.skin, request.index)
  for relative in @tree.relatives(wanted) {
    holder = @holder_of(relative) else continue
    offer = Offer { cost: @tree.cost_after(relative, wanted), victim: holder.victim }
    if is_cheaper(offer, cheapest) { cheapest = offer }
  }

  Load { request, victim: cheapest.victim, uses: @tree.nodes[wanted].samples }
}

// Takes note that the load from `next` has arrived.
pub fn GradualPlan.record_arrival(edit self, load: Load) {
  proved require @is_free(load.victim)
  claim every victim: Victim { @is_free(victim) == (old self).is_free(victim) }

  id = @tree.id_of(load.request.skin, load.request.index)
  last_used = LastUse { frame: @frame_number, samples: load.uses }
  victim = Victim { ..load.victim, uses: last_used.samples, last_used }
  evicted = @holders.put(victim.slot, Holder { id, victim })
  _ = @failed_reads.swap_remove(id)
  @gains_in_line[id] = 0
  gain = @tree.gain(id)
  @tree.load(id, victim.slot)
  if edit @heirs is some(known) { known.update(@tree, id) }
  if evicted is some(holder) {
    if @tree.cost(holder.id) >= gain { panic("each tile that arrives lessens the blur") }
    @tree.evict(holder.id)
    if edit @heirs is some(known) { known.update(@tree, holder.id) }
    @refresh_around(holder.id)
  }

  @refresh_around(id)
}

// The first in line of the tiles that are worth a slot.
pub fn GradualPlan.most_wanted(edit self, failed_skins: Set<Size>) -> Request? {
  claim every victim: Victim { @is_free(victim) == (old self).is_free(victim) }
  claim if result is some(request) { not failed_skins.has(request.skin) }

  // This is the cost of the cheapest slot for a tile that's no relative of the one in it.
  price = (try @first_offer()).cost
  paying = @first_above(price, failed_skins)
  if paying == @first_above(0, failed_skins) { return paying }

  // A tile that can't pay that may still be worth a relative's slot, which costs it less.
  heir = @first_heir(failed_skins) else return paying
  if paying is some(request) and is_more_wanted(request, heir) { request } else { heir }
}

// The first in line of the tiles whose gain is more than the price.
fn GradualPlan.first_above(edit self, price: Size, failed_skins: Set<Size>) -> Request? {
  claim if result is some(request) { not failed_skins.has(request.skin) }

  while @line.first_above(price) is some(request) {
    if failed_skins.has(request.skin) {
      @line.remove(request)
      continue
    }

    id = @tree.id_of(request.skin, request.index)
    if @request_for(id) == request { return request }
    @line.remove(request)
    if request.worth == @gains_in_line[id] {
      @gains_in_line[id] = 0
      @enqueue(id)
    }
  }

  none
}

fn GradualPlan.first_heir(edit self, failed_skins: Set<Size>) -> Request? {
  claim if result is some(request) { not failed_skins.has(request.skin) }

  if @heirs is none {
    @heirs = Heirs(@tree)
    for id in 0..u32(@tree.nodes.size) { @enqueue_heir(id) }
  }

  while @heir_line.peek() is some(request) {
    decreases @heir_line.size

    id = @tree.id_of(request.skin, request.index)
    if not failed_skins.has(request.skin) and @request_for(id) == request and @is_heir(id) {
      return request
    }

    @heir_line.pop(is_more_wanted)
  }

  none
}

fn GradualPlan.first_offer(edit self) -> Offer? {
  while @offers.peek() is some(offer) {
    decreases @offers.size

    if @offer_of(offer.victim) == offer { return offer }
    @offers.pop(is_cheaper)
  }

  none
}

// Brings the heaps up to date with a tile's arrival or eviction.
fn GradualPlan.refresh_around(edit self, changed: NodeId) {
  around = @tree.relatives(changed) + [changed]
  for id in around {
    if @holder_of(id) is some(holder) { @offer(holder.victim) }
    @enqueue(id)
  }

  if @heirs is none { return }
  for id in around + heirs.distant_candidates(@tree, changed, around) { @enqueue_heir(id) }
}

fn GradualPlan.offer(edit self, victim: Victim) {
  proved require @is_free(victim)

  @offers.push(@offer_of(victim), is_cheaper)
}

fn GradualPlan.enqueue(edit self, id: NodeId) {
  if @tree.gain(id) > @gains_in_line[id] and @request_for(id) is some(request) {
    @gains_in_line[id] = request.worth
    @line.push(request)
  }
}

fn GradualPlan.enqueue_heir(edit self, id: NodeId) {
  if @is_heir(id) and @request_for(id) is some(request) { @heir_line.push(request, is_more_wanted) }
}

fn GradualPlan.is_heir(self, id: NodeId) -> Bool { @heirs is some(known) and known.has(@tree, id) }

// It's none if the tile has no gain.
fn GradualPlan.request_for(self, id: NodeId) -> Request? {
  node = @tree.nodes[id]
  gain = @tree.gain(id)
  if gain == 0 { return none }

  standing = Standing(@failed_reads.get(id) else 0, @frame_number)
  Request { skin: node.skin, index: node.index, worth: gain, standing }
}

// The offer of the victim's slot as it is now, which may have been given another tile since.
fn GradualPlan.offer_of(self, victim: Victim) -> Offer {
  holder = @holders.get(victim.slot) else return Offer { cost: 0, victim }
  Offer { cost: @tree.cost(holder.id), victim: holder.victim }
}

// It's none if the tile isn't loaded, or is a coarsest one.
fn GradualPlan.holder_of(self, id: NodeId) -> Holder? { @holders.get(try @tree.nodes[id].slot) }

fn is_cheaper(a: Offer, b: Offer) -> Bool { (a.cost, a.victim.rank()) < (b.cost, b.victim.rank()) }
