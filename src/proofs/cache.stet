// How the tables and the slots stay in agreement.

part of cache

// Each of the skin's loaded tiles is in a slot that's marked as its own, and each slot that's
// marked as the skin's has that tile.
spec fn agrees(table: Table, skin: Int, contents: [Content]) -> Bool {
  (every tile: Tile {
    if table.slot_of(tile) is some(slot) {
      slot < contents.size
        and if tile.level == table.layout.coarsest {
          contents[slot] is :pinned(owner) and owner == skin
        } else {
          contents[slot] is :evictable(occupant) and occupant.skin == skin and occupant.tile == tile
        }
    }
  })
    and every slot, content in contents {
      if content is :evictable(occupant) and occupant.skin == skin {
        table.slot_of(occupant.tile) is some(at) and at == slot
      }
    }
}

pub proof fn gains_are_counted(now: Cache, before: Cache, arrived: Arrivals, count: Size) {
  require arrived.tiles.size <= count, now.has_only_gained(arrived.tiles, before)
  claim now.has_gained_at_most(count, before)
}
