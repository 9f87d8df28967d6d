// Decides which tiles a gradual frame loads, and into which slots.

import ./gradual/blur { NodeId }
import ./gradual/demand { Demand }
import ./gradual/heirs { Heirs }
import ./gradual/line { Line }
import ./gradual/offers { Offers }
import ./occupancy { LastUse, Victim }
import ./requests { Load, Request, is_more_wanted }

// Gives each read to the tile with the most gain, of those that are worth a slot. Tiles wait in the
// same order as in an ordinary frame, but a request's worth is its tile's gain.
pub type GradualPlan {
  demand: Demand,
  line: Line,
  offers: Offers,

  // Most frames have cheap slots to spare, so heirs are only followed once they first matter.
  heirs: Heirs? = none,
  heir_line: Heap<Request> = Heap(),
}

// The slot may still be given to a tile.
pub spec fn GradualPlan.is_free(self, victim: Victim) -> Bool { @offers.has(victim) }

pub fn GradualPlan.new(take demand: Demand, victims: [Victim]) -> GradualPlan {
  claim every victim: Victim {
    result.is_free(victim) == victims.any(given => given.slot == victim.slot)
  }

  GradualPlan { line: Line(demand), offers: Offers(demand.tree, victims), demand }
}

// Returns the load to try now, or none if no tile is worth a slot. It leaves out the tiles of
// `failed_skins`.
pub fn GradualPlan.next(edit self, failed_skins: Set<Size>) -> Load? {
  claim every victim: Victim { @is_free(victim) == (old self).is_free(victim) }
  claim if result is some(load) {
    @is_free(load.victim) and not failed_skins.has(load.request.skin)
  }

  request = try @most_wanted(failed_skins)
  wanted = @demand.id_of(request)
  victim = try @offers.cheapest_for(@demand.tree, wanted)
  Load { request, victim, uses: @demand.tree.nodes[wanted].samples }
}

// Takes note that the load from `next` has arrived.
pub fn GradualPlan.record_arrival(edit self, load: Load) {
  proved require @is_free(load.victim)
  claim every victim: Victim { @is_free(victim) == (old self).is_free(victim) }

  id = @demand.id_of(load.request)
  last_used = LastUse { frame: @demand.frame_number, samples: load.uses }
  victim = Victim { ..load.victim, uses: last_used.samples, last_used }
  evicted = @offers.fill(victim, id)
  gain = @demand.tree.gain(id)
  @demand.load(id, victim.slot)
  if edit @heirs is some(known) { known.update(@demand.tree, id) }
  if evicted is some(held) {
    if @demand.tree.cost(held) >= gain { panic("each tile that arrives lessens the blur") }
    @demand.evict(held)
    if edit @heirs is some(known) { known.update(@demand.tree, held) }
    @refresh_around(held)
  }

  @refresh_around(id)
}

// The first in line of the tiles that are worth a slot.
pub fn GradualPlan.most_wanted(edit self, failed_skins: Set<Size>) -> Request? {
  claim every victim: Victim { @is_free(victim) == (old self).is_free(victim) }
  claim if result is some(request) { not failed_skins.has(request.skin) }

  price = try @offers.price(@demand.tree)
  paying = @line.first_above(price, @demand, failed_skins)
  if paying == @line.first_above(0, @demand, failed_skins) { return paying }

  // A tile that can't pay that may still be worth a relative's slot, which costs it less.
  heir = @first_heir(failed_skins) else return paying
  if paying is some(request) and is_more_wanted(request, heir) { request } else { heir }
}

fn GradualPlan.first_heir(edit self, failed_skins: Set<Size>) -> Request? {
  claim if result is some(request) { not failed_skins.has(request.skin) }

  if @heirs is none {
    @heirs = Heirs(@demand.tree)
    for id in 0..u32(@demand.tree.nodes.size) { @enqueue_heir(id) }
  }

  while @heir_line.peek() is some(request) {
    decreases @heir_line.size

    id = @demand.id_of(request)
    if not failed_skins.has(request.skin) and @demand.request_for(id) == request and @is_heir(id) {
      return request
    }

    @heir_line.pop(is_more_wanted)
  }

  none
}

// Brings the heaps up to date with a tile's arrival or eviction.
fn GradualPlan.refresh_around(edit self, changed: NodeId) {
  around = @demand.tree.relatives(changed) + [changed]
  for id in around {
    @offers.update(@demand.tree, id)
    @line.update(@demand, id)
  }

  if @heirs is none { return }
  for id in around + heirs.distant_candidates(@demand.tree, changed, around) { @enqueue_heir(id) }
}

fn GradualPlan.enqueue_heir(edit self, id: NodeId) {
  if @is_heir(id) and @demand.request_for(id) is some(request) {
    @heir_line.push(request, is_more_wanted)
  }
}

fn GradualPlan.is_heir(self, id: NodeId) -> Bool {
  @heirs is some(known) and known.has(@demand.tree, id)
}
