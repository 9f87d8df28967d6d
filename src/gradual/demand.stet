// What a gradual frame still wants: a request for each tile that would take away some blur.

import ../indirection { Slot }
import ../requests { Request, Standing }
import ./blur { BlurTree, NodeId }

pub type Demand {
  pub readonly tree: BlurTree,
  pub readonly frame_number: Size,

  // The tiles whose last read failed, and how many did in a row.
  failed_reads: Map<NodeId, Size>,
}

// `failures_of` gives that number for a skin's position and a tile's index.
pub fn Demand.new(
  take tree: BlurTree,
  frame_number: Size,
  failures_of: fn(Size, Size) -> Size,
) -> Demand {
  var failed_reads = Map<NodeId, Size>()
  for id, node in tree.nodes {
    failures = failures_of(node.skin, node.index)
    if failures > 0 { failed_reads[u32(id)] = failures }
  }

  Demand { tree, frame_number, failed_reads }
}

// A request's worth is its tile's gain, and a tile with no gain has none.
pub fn Demand.request_for(self, id: NodeId) -> Request? {
  node = @tree.nodes[id]
  gain = @tree.gain(id)
  if gain == 0 { return none }

  standing = Standing(@failed_reads.get(id) else 0, @frame_number)
  Request { skin: node.skin, index: node.index, worth: gain, standing }
}

pub fn Demand.id_of(self, request: Request) -> NodeId { @tree.id_of(request.skin, request.index) }

// Each standing that a request may have in this frame, at least once.
pub fn Demand.standings(self) -> List<Standing> {
  (@failed_reads.values() + [0]).map(count => Standing(count, @frame_number))
}

// These two return the tiles whose gain or cost may have changed.
pub fn Demand.load(edit self, id: NodeId, slot: Slot) -> List<NodeId> {
  // Its failures are forgotten, even if it's evicted and wanted again in this frame.
  _ = @failed_reads.swap_remove(id)
  @tree.load(id, slot)
}

pub fn Demand.evict(edit self, id: NodeId) -> List<NodeId> { @tree.evict(id) }
