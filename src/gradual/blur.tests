import ./heirs { Heirs, distant_candidates }
import ./scenes { Ask, Index, layout, tree_of }

// Takes each sample again, and adds up the levels that it falls short by.
fn plain_blur(asks: [Ask], loaded: [Int]) -> Int {
  asks.sum(ask => {
    var tile = layout.tile_at(ask.index), levels = 0
    while tile.level < layout.coarsest and not loaded.has(layout.index_of(tile)) {
      tile = tile.parent()
      levels += 1
    }

    levels * ask.samples
  })
}

fn BlurTree.check(self, asks: [Ask], loaded: [Int]) {
  blur = plain_blur(asks, loaded)
  for index in 1..layout.tile_count {
    gain = blur - plain_blur(asks, loaded + [index])
    expect gain == if @ids.get(key_of(0, index)) is some(id) { @gain(id) } else { 0 }
  }

  for held in 1..u32(@nodes.size) {
    if @is_loaded(held) {
      @check_slot(held, asks, loaded, loaded.filter(index => index != @nodes[held].index))
    }
  }
}

// `others` is the loaded tiles apart from the one that's held.
fn BlurTree.check_slot(self, held: NodeId, asks: [Ask], loaded: [Int], others: [Int]) {
  var heirs = List<NodeId>()
  @find_finer_heirs(held, edit heirs)
  for wanted in 0..u32(@nodes.size) {
    node = @nodes[wanted]
    if @is_loaded(wanted) { continue }
    cost = plain_blur(asks, others + [node.index]) - plain_blur(asks, loaded + [node.index])
    is_relative = @relatives(wanted).has(held)
    expect cost == if is_relative { @cost_after(held, wanted) } else { @cost(held) }
    expect heirs.has(wanted)
      == (is_relative and node.level < @nodes[held].level and @gain(wanted) > cost)
  }
}

test "gains and costs are what taking the samples again would show, after any loads and evictions" (
  asks: [Ask; 6],
  first_loaded: [Index; 4],
  changes: [u8; 5],
) {
  var loaded = Set.of(first_loaded).keys().map(index => Int(index)), tree = tree_of(asks, loaded)
  tree.check(asks, loaded)
  for change in changes {
    id = u32(1 + Int(change) % (tree.nodes.size - 1))
    index = tree.nodes[id].index
    if loaded.has(index) {
      tree.evict(id)
      loaded.retain(other => other != index)
    } else {
      tree.load(id, slot: index)
      loaded.push(index)
    }

    tree.check(asks, loaded)
  }
}

// The tiles that would gain more than the slot of one of their relatives costs them.
fn BlurTree.plain_heirs(self) -> List<NodeId> {
  List.filled_by(@nodes.size, id => u32(id)).filter(wanted => {
    not @is_loaded(wanted) and @relatives(wanted).any(held => {
      held != 0 and @is_loaded(held) and @gain(wanted) > @cost_after(held, wanted)
    })
  })
}

test "the heirs are those that a search would find, and each new one is near the change" (
  asks: [Ask; 12],
  first_loaded: [Index; 6],
  changes: [u8; 12],
) {
  var tree = tree_of(asks, Set.of(first_loaded).keys().map(index => Int(index)))
  var known = Heirs(tree)
  for change in changes {
    id = u32(1 + Int(change) % (tree.nodes.size - 1))
    before = tree.plain_heirs()
    if tree.is_loaded(id) { tree.evict(id) } else { tree.load(id, slot: tree.nodes[id].index) }
    known.update(tree, id)

    after = tree.plain_heirs()
    for other in 0..u32(tree.nodes.size) { expect known.has(tree, other) == after.has(other) }
    around = tree.relatives(id) + [id]
    expect Set.of(before + around + distant_candidates(tree, id, around)).has_all(Set.of(after))
  }
}
