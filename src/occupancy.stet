// What each of the pool's slots holds, and which to give up first.

import ./indirection { Slot, max_slots }
import ./tiling { Tile }

pub type SlotCount = Int where 1 <= it <= max_slots

// `skin` is the skin's position in the pool.
pub data Occupant { skin: Size, tile: Tile }

// A pinned slot holds the coarsest tile of the skin at that position.
pub type Content = empty | pinned(Size) | evictable(Occupant)

// The last frame that sampled a tile or had it loaded, and how many samples used it or wanted it
// then.
pub data LastUse { frame: Int, samples: Size }

// An empty slot's.
const never_used = LastUse { frame: -1, samples: 0 }

// That many of a frame's samples asked for a tile, and got it.
pub data Hits { occupant: Occupant, count: Size }

pub type Slots {
  pub readonly contents: List<Content>,
  last_used: List<LastUse>,

  // This frame's samples that asked for each slot's tile, and those that only fell back on it.
  hits: List<Size>,
  fallbacks: List<Size>,

  // The hits of the tiles that have been dropped in this frame, or evicted for a new skin.
  evicted_hits: List<Hits> = [],
  pub readonly frames_ended: Size = 0,
}
  claim @contents.size <= max_slots
    and @last_used.size == @contents.size
    and @hits.size == @contents.size
    and @fallbacks.size == @contents.size

// The slot could be given to another tile.
pub spec fn Slots.is_spare(self, slot: Slot) -> Bool {
  slot < @contents.size and @contents[slot] is not :pinned(_)
}

// A slot that could be given to another tile, and what that would cost.
pub data Victim { slot: Slot, uses: Size, is_asked_for: Bool, last_used: LastUse }

pub fn Slots.new(count: SlotCount) -> Slots {
  Slots {
    contents: List.filled(count, Content.empty),
    last_used: List.filled(count, never_used),
    hits: List.filled(count, Size(0)),
    fallbacks: List.filled(count, Size(0)),
  }
}

pub inline fn Slots.count_hits(edit self, slot: Slot, samples: Size) { @hits[slot] += samples }

pub inline fn Slots.count_fallbacks(edit self, slot: Slot, samples: Size) {
  @fallbacks[slot] += samples
}

fn Slots.uses(self, slot: Slot) -> Size { @hits[slot] + @fallbacks[slot] }

// This frame's hits on every tile but the coarsest, whether or not it's still loaded.
pub fn Slots.all_hits(self) -> List<Hits> {
  var all = copy @evicted_hits
  for slot in 0..@contents.size {
    if @hits_in(slot) is some(hits) { all.push(hits) }
  }

  all
}

fn Slots.hits_in(self, slot: Slot) -> Hits? {
  :evictable(occupant) = @contents[slot] else return none
  if @hits[slot] > 0 { Hits { occupant, count: @hits[slot] } } else { none }
}

// Every slot but the pinned ones.
pub fn Slots.victims(self) -> List<Victim> {
  claim every victim in result { @is_spare(victim.slot) }

  var victims = List<Victim>()
  for slot, content in @contents {
    if content is :pinned(_) { continue }
    victims.push(Victim {
      slot,
      uses: @uses(slot),
      is_asked_for: @hits[slot] > 0,
      last_used: @last_used[slot],
    })
  }

  victims
}

// Empty slots go first, then the tiles that have been idle longest, and then the least sampled.
// Between frames every tile is idle, so it's the samples of its last frame that tell them apart.
pub fn Victim.rank(self) -> (Int, Int, Int, Int) {
  (@uses, @last_used.frame, @last_used.samples, @slot)
}

// Empties a slot, and returns the tile that was in it.
pub fn Slots.clear(edit self, slot: Slot) -> Occupant? {
  require @contents[slot] is not :pinned(_)
  proved require @is_spare(slot)
  claim @contents == (old @contents).with_item_at(slot, :empty)
  claim result == if (old @contents)[slot] is :evictable(occupant) { occupant } else { none }

  if @hits_in(slot) is some(hits) { @evicted_hits.push(hits) }
  (@last_used[slot], @hits[slot], @fallbacks[slot]) = (never_used, 0, 0)
  if replace(edit @contents[slot], :empty) is :evictable(occupant) { occupant } else { none }
}

// Gives an empty slot to a skin's coarsest tile for good.
pub fn Slots.pin(edit self, slot: Slot, skin: Size) {
  proved require @contents.get(slot) == :empty
  claim @contents == (old @contents).with_item_at(slot, :pinned(skin))

  @contents[slot] = :pinned(skin)
}

// Gives an empty slot to a finer tile, which counts as used by that many of the last frame's
// samples.
pub fn Slots.fill(edit self, slot: Slot, occupant: Occupant, uses: Size) {
  proved require @contents.get(slot) == :empty
  claim @contents == (old @contents).with_item_at(slot, :evictable(occupant))

  @contents[slot] = :evictable(occupant)
  @last_used[slot] = LastUse { frame: @frames_ended, samples: uses }
}

// A tile that's loaded after this counts as used by the frame that has just ended, which wanted it.
pub fn Slots.end_frame(edit self) {
  @frames_ended += 1
  for slot in 0..@contents.size {
    uses = @uses(slot)
    if uses > 0 {
      @last_used[slot] = LastUse { frame: @frames_ended, samples: uses }
    }
  }

  @hits.fill(0)
  @fallbacks.fill(0)
  @evicted_hits.clear()
}
