// Finds the heirs. An heir is a tile that would gain more than the slot of one of its relatives
// costs it, so it's worth a slot even if all the others cost too much.

import ../requests { Request, is_more_wanted }
import ./blur { BlurTree, NodeId }
import ./demand { Demand }

pub type Heirs {
  // For each tile and each finer level, the fewest samples that a loaded relative of that level
  // has. A coarse tile may have most of the pool under it, and that one is its level's cheapest.
  fewest: List<Size?>,

  // Where each tile's levels start in that list.
  starts: List<Size>,

  // A tile is added again when its gain changes, and a request that's out of date is discarded once
  // it comes first.
  queue: Heap<Request> = Heap(),
}

pub fn Heirs.new(demand: Demand) -> Heirs {
  tree = demand.tree
  var starts = List<Size>(), total: Size = 0
  for node in tree.nodes {
    starts.push(total)
    total += node.level
  }

  // A tile comes after its parent.
  var heirs = Heirs { fewest: List.filled(total, none), starts }
  for id in reverse 0..u32(tree.nodes.size) { heirs.recount(tree, id) }
  for id in 0..u32(tree.nodes.size) { heirs.consider(demand, id) }
  heirs
}

// The first in line of the heirs, in a skin that hasn't failed.
pub fn Heirs.first(edit self, demand: Demand, failed_skins: Set<Size>) -> Request? {
  claim if result is some(request) { not failed_skins.has(request.skin) }

  while @queue.peek() is some(request) {
    decreases @queue.size

    id = demand.id_of(request)
    if not failed_skins.has(request.skin)
        and demand.request_for(id) == request
        and @is_heir(demand.tree, id) {
      return request
    }

    @queue.pop(is_more_wanted)
  }

  none
}

// This has to follow each load and its eviction. `around` is those tiles and their relatives.
pub fn Heirs.update(edit self, demand: Demand, changed: [NodeId], around: [NodeId]) {
  tree = demand.tree
  for id in changed {
    tree.each_above(id, above => @recount(tree, above))

    // The fallback's samples have changed too.
    tree.each_above(tree.fallback(id), above => @recount(tree, above))
  }

  for id in around + distant_candidates(tree, changed, around) { @consider(demand, id) }
}

fn Heirs.consider(edit self, demand: Demand, id: NodeId) {
  if @is_heir(demand.tree, id) and demand.request_for(id) is some(request) {
    @queue.push(request, is_more_wanted)
  }
}

fn Heirs.is_heir(self, tree: BlurTree, id: NodeId) -> Bool {
  gain = tree.gain(id)
  if gain == 0 { return false }

  level = Int(tree.nodes[id].level)
  for finer, fewest in @fewest[@starts[id]..@starts[id] + level] {
    if fewest is some(samples) and gain > samples * (level - finer) { return true }
  }

  fallback = tree.fallback(id)
  not tree.is_coarsest(fallback) and is_worth_slot_of(tree, id, held: fallback)
}

// The two tiles are relatives, and `held` is loaded.
fn is_worth_slot_of(tree: BlurTree, wanted: NodeId, held: NodeId) -> Bool {
  not tree.is_loaded(wanted) and tree.gain(wanted) > tree.cost_after(held, wanted)
}

// Works out a tile's counts from its children's.
fn Heirs.recount(edit self, tree: BlurTree, id: NodeId) {
  start = @starts[id]
  @fewest[start..start + tree.nodes[id].level].fill(none)
  tree.each_child(id, child => {
    node = tree.nodes[child]
    if tree.is_loaded(child) {
      @lower(start + node.level, node.samples)
    } else {
      for level in 0..node.level {
        if @fewest[@starts[child] + level] is some(samples) { @lower(start + level, samples) }
      }
    }
  })
}

fn Heirs.lower(edit self, at: Size, samples: Size) {
  @fewest[at] = min(samples, @fewest[at] else samples)
}

// Returns the tiles that a load or an eviction may have made heirs, though their own gains are the
// same. Only the slots of the tiles `around` it have new costs.
fn distant_candidates(tree: BlurTree, changed: [NodeId], around: [NodeId]) -> List<NodeId> {
  var found = List<NodeId>()
  for id in changed {
    tree.each_above(tree.fallback(id), above => found.push(above))
  }

  for held in around {
    if tree.is_loaded(held) and not tree.is_coarsest(held) and not changed.has(held) {
      find_finer_heirs(tree, held, edit found)
    }
  }

  found
}

// Adds the finer relatives of a loaded tile that are worth its slot. They need a good share of its
// samples, so this visits few tiles, however many it covers.
fn find_finer_heirs(tree: BlurTree, held: NodeId, edit heirs: List<NodeId>) {
  tree.each_below(held, wanted => {
    if is_worth_slot_of(tree, wanted, held) { heirs.push(wanted) }

    // No tile under this one would gain more than the first of these, or cost less than the second.
    not tree.is_loaded(wanted)
      and tree.nodes[wanted].samples * tree.nodes[held].level > tree.cost_after(held, wanted)
  })
}
