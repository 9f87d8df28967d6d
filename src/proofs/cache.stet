// How the tables and the slots stay in agreement.

part of cache

// Each of the skin's loaded tiles is in a slot that's marked as its own, and each slot that's
// marked as the skin's has that tile.
spec fn agrees(table: Table, skin: Int, contents: [Content]) -> Bool {
  (every tile: Tile {
    if table.slot_of(tile) is some(slot) {
      slot < contents.size
        and if tile.level == table.layout.coarsest {
          contents[slot] is :pinned
        } else {
          contents[slot] is :evictable(occupant) and occupant.skin == skin and occupant.tile == tile
        }
    }
  })
    and every slot, content in contents {
      if content is :evictable(occupant) and occupant.skin == skin {
        table.slot_of(occupant.tile) is some(at) and at == slot
      }
    }
}

proof fn slots_are_apart(a: Slot, b: Slot, size: Size) {
  claim a == b or a * size + size <= b * size or b * size + size <= a * size
}

proof fn agreeing_table_has_room(table: Table, skin: Size, contents: [Content], texels: [u8]) {
  require agrees(table, skin, contents), texels.size == contents.size * table.layout.tile_bytes()
  claim rules.has_room_for(texels, table)

  prove every slot in 0..contents.size {
    (slot + 1) * table.layout.tile_bytes() <= texels.size
  } by {
    mul_monotonic(slot + 1, contents.size, table.layout.tile_bytes())
  }
}

pub proof fn gains_are_counted(now: Cache, before: Cache, arrived: List<Occupant>, count: Size) {
  require arrived.size <= min(count, 1 << 48), now.has_only_gained(arrived, before)
  claim now.has_gained_at_most(count, before)

  unfold now.has_gained_at_most(count, before)
}
