// Makes a frame's plan, from what its samples counted and what's remembered of earlier reads.

import ./cache { Cache, Miss }
import ./frame_plan { Chooser, FramePlan, StaleTile }
import ./gradual { GradualPlan }
import ./gradual/blur { BlurTree }
import ./gradual/demand { Demand }
import ./occupancy { Hits, Victim }
import ./ordinary { OrdinaryPlan }
import ./requests { Request, Standing }
import ./source { Source }
import ./storage { Storage }
import ./tiling { coarsest_index }

pub spec fn is_stale<S: Storage>(sources: [Source<S>], skin: Size) -> Bool {
  skin < sources.size and sources[skin].is_stale
}

// Ends the frame's counting, and returns its plan and how many tiles it missed. `sources` has each
// skin's, in the cache's order.
pub fn plan_frame<S: Storage>(
  edit cache: Cache,
  sources: [Source<S>],
  gradually: Bool,
) -> (FramePlan, Size) {
  claim cache.holds_the_same_as(old cache) and result.0.reads == 0
  claim (result.0.chooser is :gradual(_)) == gradually
  claim every victim: Victim {
    if result.0.is_free(victim) { cache.is_spare(victim.slot) }
  }

  claim every stale: StaleTile {
    if result.0.is_waiting(stale) { is_stale(sources, stale.skin) }
  }

  claim every skin, source in sources {
    if source.is_stale { result.0.awaits(skin) }
  }

  // Ending the frame clears the counts that these two read, and gives it its number.
  victims = cache.victims()
  hits = if gradually { cache.hits() } else { List<Hits>() }
  missed = cache.end_frame()
  frame_number = cache.frames_ended()
  missing = missed.size

  chooser: Chooser = if gradually {
    tree = BlurTree(cache, hits, missed)
    demand = Demand(tree, frame_number, (skin, index) => sources[skin].failures(index))
    :gradual(GradualPlan(demand, victims))
  } else {
    :ordinary(OrdinaryPlan(requests_for(missed, sources, frame_number), victims))
  }

  (FramePlan(chooser, stale_tiles(sources, frame_number)), missing)
}

fn requests_for<S: Storage>(
  missed: [Miss],
  sources: [Source<S>],
  frame_number: Size,
) -> List<Request> {
  missed.map(miss => {
    standing = Standing(sources[miss.skin].failures(miss.index), frame_number)
    Request { skin: miss.skin, index: miss.index, worth: miss.count, standing }
  })
}

fn stale_tiles<S: Storage>(sources: [Source<S>], frame_number: Size) -> List<StaleTile> {
  claim every stale in result { is_stale(sources, stale.skin) }
  claim every skin, source in sources {
    if source.is_stale { result.any(stale => stale.skin == skin) }
  }

  var tiles = List<StaleTile>()
  for skin, source in sources {
    if source.is_stale {
      standing = Standing(source.failures(coarsest_index), frame_number)
      tiles.push(StaleTile { skin, standing })
    }
  }

  tiles
}
