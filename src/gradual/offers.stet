// The slots that a gradual frame may take, and which of them is the cheapest.

import ./blur { BlurTree, NodeId }
import ../indirection { Slot }
import ../occupancy { Victim }

// A slot, and the blur that taking it would add.
data Offer { cost: Size, victim: Victim }

// A slot whose tile is in the tree. Any other slot costs nothing.
data Holder { id: NodeId, victim: Victim }

pub type Offers {
  holders: Map<Slot, Holder>,

  // A slot is added again when its cost changes, and an offer that's out of date is discarded once
  // it comes first.
  queue: Heap<Offer> = Heap(),

  // The slots that it was given. It never offers another, such as a coarsest tile's.
  slots: ProofOnly<List<Slot>>,
}
  claim every offer in @queue.items() { @slots.has(offer.victim.slot) }
  claim every _, holder in @holders { @slots.has(holder.victim.slot) }

// A slot stays on offer even once a tile has arrived in it.
pub spec fn Offers.has(self, victim: Victim) -> Bool { @slots.has(victim.slot) }

pub fn Offers.new(tree: BlurTree, victims: [Victim]) -> Offers {
  claim every victim: Victim {
    result.has(victim) == victims.any(given => given.slot == victim.slot)
  }

  spec slots = victims.map(victim => victim.slot)
  var offers = Offers { holders: holders_among(victims, tree), slots: proof_only(slots) }
  for victim in victims { offers.offer(tree, victim) }
  offers
}

fn holders_among(victims: [Victim], tree: BlurTree) -> Map<Slot, Holder> {
  claim every _, holder in result { victims.has(holder.victim) }

  var ids = List<NodeId?>(), holders = Map<Slot, Holder>()
  for id, node in tree.nodes {
    slot = node.slot else continue
    ids.grow_to(Int(slot) + 1, none)
    ids[slot] = u32(id)
  }

  holders.reserve(min(victims.size, tree.nodes.size))
  for victim in victims {
    if victim.slot < ids.size and ids[victim.slot] is some(id) {
      holders[victim.slot] = Holder { id, victim }
    }
  }

  holders
}

// What the cheapest slot costs a tile that's no relative of the one in it.
pub fn Offers.price(edit self, tree: BlurTree) -> Size? { @first(tree)?.cost }

// The slot that costs this tile the least, which may be a relative's.
pub fn Offers.cheapest_for(edit self, tree: BlurTree, wanted: NodeId) -> Victim? {
  claim if result is some(victim) { @has(victim) }

  var cheapest = try @first(tree)
  for relative in tree.relatives(wanted) {
    holder = @holder_of(tree, relative) else continue
    offer = Offer { cost: tree.cost_after(relative, wanted), victim: holder.victim }
    if is_cheaper(offer, cheapest) { cheapest = offer }
  }

  cheapest.victim
}

// Gives the victim's slot to a tile, and returns the one that had it, if that's in the tree.
pub fn Offers.fill(edit self, victim: Victim, id: NodeId) -> NodeId? {
  proved require @has(victim)

  @holders.put(victim.slot, Holder { id, victim })?.id
}

// This has to follow any change to a tile's cost.
pub fn Offers.update(edit self, tree: BlurTree, id: NodeId) {
  if @holder_of(tree, id) is some(holder) { @offer(tree, holder.victim) }
}

fn Offers.offer(edit self, tree: BlurTree, victim: Victim) {
  proved require @has(victim)

  @queue.push(@offer_of(tree, victim), is_cheaper)
}

fn Offers.first(edit self, tree: BlurTree) -> Offer? {
  while @queue.peek() is some(offer) {
    decreases @queue.size

    if @offer_of(tree, offer.victim) == offer { return offer }
    @queue.pop(is_cheaper)
  }

  none
}

// The offer of the victim's slot as it is now, which may have been given another tile since.
fn Offers.offer_of(self, tree: BlurTree, victim: Victim) -> Offer {
  holder = @holders.get(victim.slot) else return Offer { cost: 0, victim }
  Offer { cost: tree.cost(holder.id), victim: holder.victim }
}

// It's none if the tile isn't loaded, or is a coarsest one.
fn Offers.holder_of(self, tree: BlurTree, id: NodeId) -> Holder? {
  @holders.get(try tree.nodes[id].slot)
}

fn is_cheaper(a: Offer, b: Offer) -> Bool { (a.cost, a.victim.rank()) < (b.cost, b.victim.rank()) }
