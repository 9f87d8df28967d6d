// Works out what loading or evicting a tile would do to a frame's blur, which is the number of
// levels by which its samples are coarser than they asked for.
//
// Think of a sample as climbing from the tile that it asked for to the first one that's loaded. The
// tree has the tiles that were asked for and all that cover them, since no other can matter.

import ../cache { Cache, Miss }
import ../indirection { Slot, Table }
import ../occupancy { Hits }
import ../tiling { Tile }

// A tile's position in the tree.
pub type NodeId = u32

// `skin` is the skin's position in the pool, and `index` the tile's own in the skin. The fields are
// narrow since a large frame's time goes on fetching nodes from memory.
pub data Node {
  skin: u32,
  index: u32,
  level: u8,
  slot: u32?,

  // The samples that climb this far. They use the tile if it's loaded, and pass it if not.
  samples: Size = 0,

  // The level of its fallback, which is the finest loaded tile that's coarser and covers it.
  fallback_level: u8,

  // A coarsest tile is its own parent and fallback.
  parent: NodeId,
  first_child: NodeId? = none,
  next_sibling: NodeId? = none,
}

pub type BlurTree { pub readonly nodes: List<Node> = [], ids: Map<Int, NodeId> = Map() }

pub fn BlurTree.new(cache: Cache, hits: [Hits], take missed: List<Miss>) -> BlurTree {
  // This is room for the tiles of a dense view, and for those that cover them.
  room = (hits.size + missed.size) * 3 / 2
  var tree = BlurTree {}
  tree.nodes.reserve(room)
  tree.ids.reserve(room)
  for Hits { occupant, count } in hits {
    tree.ask(occupant.skin, cache.table(occupant.skin), occupant.tile, count)
  }

  // Tiles that are near each other then have nodes that are too, which a large tree is quicker for.
  missed.sort_by_int(miss => key_of(miss.skin, miss.index))
  for Miss { skin, index, count } in missed {
    tree.ask(skin, cache.table(skin), cache.layout(skin).tile_at(index), count)
  }

  tree.climb()
  tree
}

// Adds some samples that asked for a tile. `table` is its skin's.
fn BlurTree.ask(edit self, skin: Size, table: Table, tile: Tile, samples: Size) {
  id = @find_or_add(skin, table, tile)
  @nodes[id].samples += samples
}

// Once every sample has asked, has them all climb. A tile comes after its parent in `nodes`.
fn BlurTree.climb(edit self) {
  for id in reverse 0..u32(@nodes.size) {
    if not @is_loaded(id) { @nodes[@nodes[id].parent].samples += @nodes[id].samples }
  }
}

fn BlurTree.find_or_add(edit self, skin: Size, table: Table, tile: Tile) -> NodeId {
  decreases tiling.max_level - tile.level

  index = table.layout.index_of(tile)
  if @ids.get(key_of(skin, index)) is some(found) { return found }

  is_coarsest = tile.level == table.layout.coarsest
  parent = if is_coarsest { u32(@nodes.size) } else { @find_or_add(skin, table, tile.parent()) }
  id = u32(@nodes.size)
  best = table.best(index)
  slot = if best.level() == tile.level { u32(best.slot()) } else { none }
  level = u8(tile.level)
  var node = Node { skin: u32(skin), index: u32(index), level, slot, fallback_level: level, parent }
  if not is_coarsest {
    node.fallback_level = if @is_loaded(parent) { level + 1 } else { @nodes[parent].fallback_level }
    node.next_sibling = replace(edit @nodes[parent].first_child, id)
  }

  @nodes.push(node)
  @ids[key_of(skin, index)] = id
  id
}

pub fn BlurTree.id_of(self, skin: Size, index: Size) -> NodeId { @ids[key_of(skin, index)] }

// Puts tiles in order of skin and then index. One number is quicker to hash or sort by than two.
fn key_of(skin: Size, index: Size) -> Int { (Int(u32(skin)) << 32) + u32(index) }

pub fn BlurTree.is_loaded(self, id: NodeId) -> Bool { @nodes[id].slot is not none }

pub fn BlurTree.is_coarsest(self, id: NodeId) -> Bool { @nodes[id].parent == id }

pub fn BlurTree.fallback(self, id: NodeId) -> NodeId {
  var last = id
  @each_above(id, above => { last = above })
  last
}

// The blur that a tile's arrival would take away.
pub fn BlurTree.gain(self, id: NodeId) -> Size {
  if @is_loaded(id) { 0 } else { @nodes[id].samples * @levels_to_fallback(id) }
}

// The blur that evicting a tile would add, if none of its relatives arrived first.
pub fn BlurTree.cost(self, held: NodeId) -> Size {
  @nodes[held].samples * @levels_to_fallback(held)
}

// The blur that evicting a tile would add once `wanted`, which is its relative, had arrived.
pub fn BlurTree.cost_after(self, held: NodeId, wanted: NodeId) -> Size {
  levels_above = Int(@nodes[wanted].level) - @nodes[held].level

  // A coarser tile catches its samples sooner, and a finer one takes some of them away.
  if levels_above > 0 {
    @nodes[held].samples * levels_above
  } else {
    (@nodes[held].samples - @nodes[wanted].samples) * @levels_to_fallback(held)
  }
}

fn BlurTree.levels_to_fallback(self, id: NodeId) -> Size {
  @nodes[id].fallback_level - @nodes[id].level
}

// The tiles that cover this one or that it covers, with no loaded tile in between. Only their gains
// and costs depend on whether it's loaded.
pub fn BlurTree.relatives(self, id: NodeId) -> List<NodeId> {
  var relatives = List<NodeId>()
  @each_below(id, below => {
    relatives.push(below)
    true
  })

  @each_above(id, above => relatives.push(above))
  relatives
}

// These two return the tiles whose gain or cost may have changed: this one and its relatives.
pub fn BlurTree.load(edit self, id: NodeId, slot: Slot) -> List<NodeId> {
  require not @is_loaded(id)

  @nodes[id].slot = u32(slot)
  @update_around(id, change: -@nodes[id].samples, fallback_level: @nodes[id].level)
}

pub fn BlurTree.evict(edit self, id: NodeId) -> List<NodeId> {
  require @is_loaded(id), not @is_coarsest(id)

  @nodes[id].slot = none
  @update_around(id, change: @nodes[id].samples, fallback_level: @nodes[id].fallback_level)
}

// Changes the samples that climb to a tile's coarser relatives, and the finer ones' fallback.
fn BlurTree.update_around(edit self, id: NodeId, change: Int, fallback_level: u8) -> List<NodeId> {
  level = @nodes[id].level
  var around = @relatives(id)
  for relative in around {
    edit node = @nodes[relative]
    if node.level > level { node.samples += change } else { node.fallback_level = fallback_level }
  }

  around.push(id)
  around
}

// Visits the coarser relatives, of which the last is the tile's fallback.
pub fn BlurTree.each_above(self, id: NodeId, visit: fn(NodeId)) {
  var above = id
  for _ in 0..@levels_to_fallback(id) {
    above = @nodes[above].parent
    visit(above)
  }
}

// Visits the finer relatives. `visit` says whether to go on to those under the one that it's given.
pub fn BlurTree.each_below(self, id: NodeId, visit: fn(NodeId) -> Bool) {
  @each_child(id, child => {
    // allow(may-not-terminate): each call is a level finer than the last, and there are at most 25.
    if visit(child) and not @is_loaded(child) { @each_below(child, visit) }
  })
}

pub fn BlurTree.each_child(self, id: NodeId, visit: fn(NodeId)) {
  var next = @nodes[id].first_child
  while next is some(child) {
    visit(child)
    next = @nodes[child].next_sibling
  }
}
