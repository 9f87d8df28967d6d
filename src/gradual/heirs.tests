import ./scenes { Ask, Index, tree_of }

fn ids_in(tree: BlurTree) -> List<NodeId> { List.filled_by(tree.nodes.size, id => u32(id)) }

// The tiles that would gain more than the slot of one of their relatives costs them.
fn plain_heirs(tree: BlurTree) -> List<NodeId> {
  ids_in(tree).filter(wanted => {
    not tree.is_loaded(wanted) and tree.relatives(wanted).any(held => {
      held != 0 and tree.is_loaded(held) and tree.gain(wanted) > tree.cost_after(held, wanted)
    })
  })
}

fn check_finer_heirs(tree: BlurTree) {
  for held in ids_in(tree)[1..].filter(id => tree.is_loaded(id)) {
    var found = List<NodeId>()
    find_finer_heirs(tree, held, edit found)
    for wanted in ids_in(tree).filter(id => not tree.is_loaded(id)) {
      is_finer_relative =
        tree.relatives(wanted).has(held) and tree.nodes[wanted].level < tree.nodes[held].level
      expect found.has(wanted)
        == (is_finer_relative and tree.gain(wanted) > tree.cost_after(held, wanted))
    }
  }
}

test "the heirs are those that a search would find, and each new one is near the change" (
  asks: [Ask; 12],
  first_loaded: [Index; 6],
  changes: [u8; 12],
) {
  loaded = Set.of(first_loaded).keys().map(index => Int(index))
  var wants = Demand(tree_of(asks, loaded), frame_number: 1, (_, _) => 0)
  var known = Heirs(wants)
  check_finer_heirs(wants.tree)

  // A load may come with an eviction.
  for together in changes.chunks(each(1, 2)) {
    changed = together.map(change => u32(1 + Int(change) % (wants.tree.nodes.size - 1)))
    before = plain_heirs(wants.tree)
    var around = List<NodeId>()
    for id in changed {
      around += if wants.tree.is_loaded(id) {
        wants.evict(id)
      } else {
        wants.load(id, slot: wants.tree.nodes[id].index)
      }
    }

    tree = wants.tree
    known.update(wants, changed, around)

    after = plain_heirs(tree)
    for other in ids_in(tree) { expect known.is_heir(tree, other) == after.has(other) }
    expect Set.of(before + around + distant_candidates(tree, changed, around))
      .has_all(Set.of(after))
    check_finer_heirs(tree)

    var in_line = after.filter_map(heir => wants.request_for(heir))
    in_line.sort_with(is_more_wanted)
    expect known.first(wants, failed_skins: Set()) == in_line.first()
  }
}
