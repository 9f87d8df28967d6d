import ./scenes { Ask, Index, layout, tree_of }

// Takes each sample again, and adds up the levels that it falls short by.
fn plain_blur(asks: [Ask], loaded: [Int]) -> Int {
  asks.sum(ask => {
    var tile = layout.tile_at(ask.index), levels = 0
    while tile.level < layout.coarsest and not loaded.has(layout.index_of(tile)) {
      tile = tile.parent()
      levels += 1
    }

    levels * ask.samples
  })
}

fn BlurTree.check(self, asks: [Ask], loaded: [Int]) {
  blur = plain_blur(asks, loaded)
  for index in 1..layout.tile_count {
    gain = blur - plain_blur(asks, loaded + [index])
    expect gain == if @ids.get(key_of(0, index)) is some(id) { @gain(id) } else { 0 }
  }

  for held in 1..u32(@nodes.size) {
    if @is_loaded(held) {
      @check_slot(held, asks, loaded, loaded.filter(index => index != @nodes[held].index))
    }
  }
}

// `others` is the loaded tiles apart from the one that's held.
fn BlurTree.check_slot(self, held: NodeId, asks: [Ask], loaded: [Int], others: [Int]) {
  for wanted in 0..u32(@nodes.size) {
    node = @nodes[wanted]
    if @is_loaded(wanted) { continue }
    cost = plain_blur(asks, others + [node.index]) - plain_blur(asks, loaded + [node.index])
    is_relative = @relatives(wanted).has(held)
    expect cost == if is_relative { @cost_after(held, wanted) } else { @cost(held) }
  }
}

test "gains and costs are what taking the samples again would show, after any loads and evictions" (
  asks: [Ask; 6],
  first_loaded: [Index; 4],
  changes: [u8; 5],
) {
  var loaded = Set.of(first_loaded).keys().map(index => Int(index)), tree = tree_of(asks, loaded)
  tree.check(asks, loaded)
  for change in changes {
    id = u32(1 + Int(change) % (tree.nodes.size - 1))
    index = tree.nodes[id].index
    if loaded.has(index) {
      _ = tree.evict(id)
      loaded.retain(other => other != index)
    } else {
      _ = tree.load(id, slot: index)
      loaded.push(index)
    }

    tree.check(asks, loaded)
  }
}
