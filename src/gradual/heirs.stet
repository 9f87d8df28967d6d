// Tells which tiles are heirs. An heir is a tile that would gain more than the slot of one of its
// relatives costs it, so it's worth a slot even if all the others cost too much.

import ./blur { BlurTree, NodeId }

// A coarse tile may have most of the pool under it. Among its relatives of one level, the one with
// the fewest samples is the cheapest, so that's all that is kept.
pub type Heirs {
  // For each tile and each finer level, the fewest samples that a loaded relative of that level
  // has.
  fewest: List<Size?>,

  // Where each tile's levels start in that list.
  starts: List<Size>,
}

pub fn Heirs.new(tree: BlurTree) -> Heirs {
  var starts = List<Size>(), total: Size = 0
  for node in tree.nodes {
    starts.push(total)
    total += node.level
  }

  // A tile comes after its parent.
  var heirs = Heirs { fewest: List.filled(total, none), starts }
  for id in reverse 0..u32(tree.nodes.size) { heirs.recount(tree, id) }
  heirs
}

pub fn Heirs.has(self, tree: BlurTree, id: NodeId) -> Bool {
  gain = tree.gain(id)
  if gain == 0 { return false }

  level = Int(tree.nodes[id].level)
  for finer, fewest in @fewest[@starts[id]..@starts[id] + level] {
    if fewest is some(samples) and gain > samples * (level - finer) { return true }
  }

  fallback = tree.fallback(id)
  not tree.is_coarsest(fallback) and gain > tree.cost_after(fallback, id)
}

// This has to follow each of the tree's loads and evictions.
pub fn Heirs.update(edit self, tree: BlurTree, changed: NodeId) {
  tree.each_above(changed, id => @recount(tree, id))

  // The fallback's samples have changed too.
  tree.each_above(tree.fallback(changed), id => @recount(tree, id))
}

// Works out a tile's counts from its children's.
fn Heirs.recount(edit self, tree: BlurTree, id: NodeId) {
  start = @starts[id]
  @fewest[start..start + tree.nodes[id].level].fill(none)
  tree.each_child(id, child => {
    node = tree.nodes[child]
    if tree.is_loaded(child) {
      @lower(start + node.level, node.samples)
    } else {
      for level in 0..node.level {
        if @fewest[@starts[child] + level] is some(samples) { @lower(start + level, samples) }
      }
    }
  })
}

fn Heirs.lower(edit self, at: Size, samples: Size) {
  @fewest[at] = min(samples, @fewest[at] else samples)
}

// Returns the tiles that a load or an eviction may have made heirs, though their own gains are the
// same. `around` is the tile and its relatives, whose slots are the only ones with new costs.
pub fn distant_candidates(tree: BlurTree, changed: NodeId, around: [NodeId]) -> List<NodeId> {
  var found = List<NodeId>()
  tree.each_above(tree.fallback(changed), id => found.push(id))
  for held in around {
    if held != changed and tree.is_loaded(held) and not tree.is_coarsest(held) {
      tree.find_finer_heirs(held, edit found)
    }
  }

  found
}
