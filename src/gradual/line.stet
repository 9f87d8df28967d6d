// The tiles that are waiting to be read in a gradual frame, whose gains change as it goes on.

import ../requests { Request }
import ./blur { NodeId }
import ./demand { Demand }
import ./queues { Queues }

// A load lessens the gains of all the tiles under it, which may be very many. So a tile whose gain
// has fallen keeps its place until it comes first, and only then moves back.
pub type Line {
  queues: Queues,

  // The gain that each tile was last placed by. Its earlier requests are out of date.
  gains: List<Size>,
}

pub fn Line.new(demand: Demand) -> Line {
  tile_count = demand.tree.nodes.size
  var line = Line { queues: Queues(demand.standings()), gains: List.filled(tile_count, Size(0)) }
  for id in 0..u32(tile_count) { line.place(demand, id) }
  line
}

// This has to follow any change to a tile's gain.
pub fn Line.update(edit self, demand: Demand, id: NodeId) {
  gain = demand.tree.gain(id)

  // A tile with no gain gives up its place, since it may come back with another standing.
  if gain > @gains[id] or gain == 0 { @place(demand, id) }
}

// The first in line of the tiles whose gain is more than the price, in a skin that hasn't failed.
pub fn Line.first_above(
  edit self,
  price: Size,
  demand: Demand,
  failed_skins: Set<Size>,
) -> Request? {
  claim if result is some(request) { not failed_skins.has(request.skin) }

  while @queues.first_above(price) is some(request) {
    if failed_skins.has(request.skin) {
      @queues.remove(request)
      continue
    }

    id = demand.id_of(request)
    if demand.request_for(id) == request { return request }
    @queues.remove(request)
    if request.worth == @gains[id] { @place(demand, id) }
  }

  none
}

// Gives a tile the place that its gain earns it now, which is none if that's 0.
fn Line.place(edit self, demand: Demand, id: NodeId) {
  request = demand.request_for(id)
  @gains[id] = request?.worth else 0
  if request is some(wanted) { @queues.push(wanted) }
}
