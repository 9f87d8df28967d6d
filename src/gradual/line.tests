import ../requests { is_more_wanted }
import ./scenes { Ask, Few, Index, tree_of }

test "it finds what a search of every tile would, after any loads and evictions" (
  asks: [Ask; 8],
  failures: [Index; 12],
  is_retry_frame: Bool,
  steps: [(u8, Few); 16],
) {
  frame_number = if is_retry_frame { 8 } else { 7 }
  var wants =
    Demand(tree_of(asks, []), frame_number, (_, index) => failures.count(at => at == index))
  var line = Line(wants)
  ids = List.filled_by(wants.tree.nodes.size, id => u32(id))
  for (change, few) in steps {
    changed = ids[1 + Int(change) % (ids.size - 1)]
    around = if wants.tree.is_loaded(changed) {
      wants.evict(changed)
    } else {
      wants.load(changed, slot: changed)
    }

    for id in around { line.update(wants, id) }

    price = (few - 1) * 3
    var waiting =
      ids.filter_map(id => wants.request_for(id)).filter(request => request.worth > price)
    waiting.sort_with(is_more_wanted)
    expect line.first_above(price, wants, failed_skins: Set()) == waiting.first()
  }

  expect line.first_above(0, wants, failed_skins: Set.of([Size(0)])) is none
}
