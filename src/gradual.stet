// Decides which tiles a gradual frame loads, and into which slots.

import ./gradual/blur { BlurTree, NodeId }
import ./gradual/heirs { Heirs }
import ./gradual/offers { Offers }
import ./gradual/line { Line }
import ./occupancy { LastUse, Victim }
import ./requests { Load, Request, Standing, is_more_wanted }

// Gives each read to the tile with the most gain, of those that are worth a slot. Tiles wait in the
// same order as in an ordinary frame, but a request's worth is its tile's gain.
pub type GradualPlan {
  frame_number: Size,
  tree: BlurTree,
  offers: Offers,

  // Most frames have cheap slots to spare, so heirs are only followed once they first matter.
  heirs: Heirs? = none,

  // The tiles whose last read failed, and how many did in a row.
  failed_reads: Map<NodeId, Size>,

  // A tile is added again when its gain changes, and what's out of date is
  // dropped once it comes first.
  line: Line,
  heir_line: Heap<Request> = Heap(),

  // The gain that each tile is in `line` with, or 0. A load lessens the gains of all the tiles
  // under it, so those keep their places until they come first, and only then move back.
  gains_in_line: List<Size>,
}

// The slot may still be given to a tile.
pub spec fn GradualPlan.is_free(self, victim: Victim) -> Bool { @offers.has(victim) }

// `failures_of` takes a skin and a tile's index, and says how many of its reads have failed in a
// row.
pub fn GradualPlan.new(
  take tree: BlurTree,
  victims: [Victim],
  frame_number: Size,
  failures_of: fn(Size, Size) -> Size,
) -> GradualPlan {
  claim every victim: Victim {
    result.is_free(victim) == victims.any(given => given.slot == victim.slot)
  }

  var failed_reads = Map<NodeId, Size>()
  for id, node in tree.nodes {
    failures = failures_of(node.skin, node.index)
    if failures > 0 { failed_reads[u32(id)] = failures }
  }

  offers = Offers(tree, victims)
  line = Line(failed_reads.values(), frame_number)
  gains_in_line = List.filled(tree.nodes.size, Size(0))
  var plan = GradualPlan { frame_number, tree, offers, failed_reads, line, gains_in_line }
  for id in 0..u32(plan.tree.nodes.size) { plan.enqueue(id) }
  plan
}

// Returns the load to try now, or none if no tile is worth a slot. It leaves out the tiles of
// `failed_skins`.
pub fn GradualPlan.next(edit self, failed_skins: Set<Size>) -> Load? {
  claim every victim: Victim { @is_free(victim) == (old self).is_free(victim) }
  claim if result is some(load) {
    @is_free(load.victim) and not failed_skins.has(load.request.skin)
  }

  request = try @most_wanted(failed_skins)
  wanted = @tree.id_of(request.skin, request.index)
  victim = try @offers.cheapest_for(@tree, wanted)
  Load { request, victim, uses: @tree.nodes[wanted].samples }
}

// Takes note that the load from `next` has arrived.
pub fn GradualPlan.record_arrival(edit self, load: Load) {
  proved require @is_free(load.victim)
  claim every victim: Victim { @is_free(victim) == (old self).is_free(victim) }

  id = @tree.id_of(load.request.skin, load.request.index)
  last_used = LastUse { frame: @frame_number, samples: load.uses }
  victim = Victim { ..load.victim, uses: last_used.samples, last_used }
  evicted = @offers.fill(victim, id)
  _ = @failed_reads.swap_remove(id)
  @gains_in_line[id] = 0
  gain = @tree.gain(id)
  @tree.load(id, victim.slot)
  if edit @heirs is some(known) { known.update(@tree, id) }
  if evicted is some(held) {
    if @tree.cost(held) >= gain { panic("each tile that arrives lessens the blur") }
    @tree.evict(held)
    if edit @heirs is some(known) { known.update(@tree, held) }
    @refresh_around(held)
  }

  @refresh_around(id)
}

// The first in line of the tiles that are worth a slot.
pub fn GradualPlan.most_wanted(edit self, failed_skins: Set<Size>) -> Request? {
  claim every victim: Victim { @is_free(victim) == (old self).is_free(victim) }
  claim if result is some(request) { not failed_skins.has(request.skin) }

  price = try @offers.price(@tree)
  paying = @first_above(price, failed_skins)
  if paying == @first_above(0, failed_skins) { return paying }

  // A tile that can't pay that may still be worth a relative's slot, which costs it less.
  heir = @first_heir(failed_skins) else return paying
  if paying is some(request) and is_more_wanted(request, heir) { request } else { heir }
}

// The first in line of the tiles whose gain is more than the price.
fn GradualPlan.first_above(edit self, price: Size, failed_skins: Set<Size>) -> Request? {
  claim if result is some(request) { not failed_skins.has(request.skin) }

  while @line.first_above(price) is some(request) {
    if failed_skins.has(request.skin) {
      @line.remove(request)
      continue
    }

    id = @tree.id_of(request.skin, request.index)
    if @request_for(id) == request { return request }
    @line.remove(request)
    if request.worth == @gains_in_line[id] {
      @gains_in_line[id] = 0
      @enqueue(id)
    }
  }

  none
}

fn GradualPlan.first_heir(edit self, failed_skins: Set<Size>) -> Request? {
  claim if result is some(request) { not failed_skins.has(request.skin) }

  if @heirs is none {
    @heirs = Heirs(@tree)
    for id in 0..u32(@tree.nodes.size) { @enqueue_heir(id) }
  }

  while @heir_line.peek() is some(request) {
    decreases @heir_line.size

    id = @tree.id_of(request.skin, request.index)
    if not failed_skins.has(request.skin) and @request_for(id) == request and @is_heir(id) {
      return request
    }

    @heir_line.pop(is_more_wanted)
  }

  none
}

// Brings the heaps up to date with a tile's arrival or eviction.
fn GradualPlan.refresh_around(edit self, changed: NodeId) {
  around = @tree.relatives(changed) + [changed]
  for id in around {
    @offers.update(@tree, id)
    @enqueue(id)
  }

  if @heirs is none { return }
  for id in around + heirs.distant_candidates(@tree, changed, around) { @enqueue_heir(id) }
}

fn GradualPlan.enqueue(edit self, id: NodeId) {
  if @tree.gain(id) > @gains_in_line[id] and @request_for(id) is some(request) {
    @gains_in_line[id] = request.worth
    @line.push(request)
  }
}

fn GradualPlan.enqueue_heir(edit self, id: NodeId) {
  if @is_heir(id) and @request_for(id) is some(request) { @heir_line.push(request, is_more_wanted) }
}

fn GradualPlan.is_heir(self, id: NodeId) -> Bool { @heirs is some(known) and known.has(@tree, id) }

// It's none if the tile has no gain.
fn GradualPlan.request_for(self, id: NodeId) -> Request? {
  node = @tree.nodes[id]
  gain = @tree.gain(id)
  if gain == 0 { return none }

  standing = Standing(@failed_reads.get(id) else 0, @frame_number)
  Request { skin: node.skin, index: node.index, worth: gain, standing }
}
