// Decides which tiles a gradual frame loads, and into which slots.

import ./gradual/blur { NodeId }
import ./gradual/demand { Demand }
import ./gradual/heirs { Heirs }
import ./gradual/line { Line }
import ./gradual/offers { Offers }
import ./occupancy { LastUse, Victim }
import ./requests { Load, Request, is_more_wanted }

// Gives each read to the tile with the most gain, of those that are worth a slot. The demand says
// what each tile would gain and each slot would cost. The other three each keep an order by that,
// and have to be told when it changes.
pub type GradualPlan {
  demand: Demand,
  line: Line,
  offers: Offers,

  // Most frames have cheap slots to spare, so heirs are only followed once they first matter.
  heirs: Heirs? = none,
}

// The slot may still be given to a tile.
pub spec fn GradualPlan.is_free(self, victim: Victim) -> Bool { @offers.has(victim) }

pub fn GradualPlan.new(take demand: Demand, victims: [Victim]) -> GradualPlan {
  claim every victim: Victim {
    result.is_free(victim) == victims.any(given => given.slot == victim.slot)
  }

  GradualPlan { line: Line(demand), offers: Offers(demand.tree, victims), demand }
}

// Returns the load to try now, or none if no tile is worth a slot. It leaves out the tiles of
// `failed_skins`.
pub fn GradualPlan.next(edit self, failed_skins: Set<Size>) -> Load? {
  claim every victim: Victim { @is_free(victim) == (old self).is_free(victim) }
  claim if result is some(load) {
    @is_free(load.victim) and not failed_skins.has(load.request.skin)
  }

  request = try @most_wanted(failed_skins)
  wanted = @demand.id_of(request)
  victim = try @offers.cheapest_for(@demand.tree, wanted)
  Load { request, victim, uses: @demand.tree.nodes[wanted].samples }
}

// Takes note that the load from `next` has arrived.
pub fn GradualPlan.record_arrival(edit self, load: Load) {
  proved require @is_free(load.victim)
  claim every victim: Victim { @is_free(victim) == (old self).is_free(victim) }

  id = @demand.id_of(load.request)
  last_used = LastUse { frame: @demand.frame_number, samples: load.uses }
  victim = Victim { ..load.victim, uses: last_used.samples, last_used }
  evicted = @offers.fill(victim, id)
  gain = @demand.tree.gain(id)
  around = @demand.load(id, victim.slot)
  if evicted is some(held) {
    if @demand.tree.cost(held) >= gain { panic("each tile that arrives lessens the blur") }
    around_held = @demand.evict(held)
    @update_queues([id, held], around + around_held)
  } else {
    @update_queues([id], around)
  }
}

// The first in line of the tiles that are worth a slot.
pub fn GradualPlan.most_wanted(edit self, failed_skins: Set<Size>) -> Request? {
  claim every victim: Victim { @is_free(victim) == (old self).is_free(victim) }
  claim if result is some(request) { not failed_skins.has(request.skin) }

  price = try @offers.price(@demand.tree)
  paying = @line.first_above(price, @demand, failed_skins)

  // If the very first in line can pay, or the line is empty, then no heir can be ahead of that
  // answer. So most frames never have to look for any.
  if paying == @line.first_above(0, @demand, failed_skins) { return paying }

  // A tile that can't pay the price may still be worth a relative's slot, which costs it less.
  heir = @first_heir(failed_skins) else return paying
  if paying is some(request) and is_more_wanted(request, heir) { request } else { heir }
}

fn GradualPlan.first_heir(edit self, failed_skins: Set<Size>) -> Request? {
  claim if result is some(request) { not failed_skins.has(request.skin) }

  if @heirs is none { @heirs = Heirs(@demand) }
  edit known = @heirs else panic("they've just been found")
  known.first(@demand, failed_skins)
}

// `changed` is the tiles that came or went, and `around` is those and their relatives.
fn GradualPlan.update_queues(edit self, changed: [NodeId], around: [NodeId]) {
  for id in around {
    @offers.update(@demand.tree, id)
    @line.update(@demand, id)
  }

  if edit @heirs is some(known) { known.update(@demand, changed, around) }
}
