// What both kinds of frame share: a tile's request to be read, and its place in line.

import ./occupancy { Victim }

const frames_between_retries = 8

// The place in line that a tile's failed reads give it, however much it's wanted. The least is
// first, so the order of the fields matters.
pub data Standing { awaits_its_turn: Bool, failed_reads: Size }

Standing is Ordered

// A tile that couldn't be read usually waits behind the others, or it could spoil every frame's
// loading. Now and then it goes ahead of them, or a moving camera could keep it out for good.
pub fn Standing.new(failed_reads: Size, frame_number: Size) -> Standing {
  is_due_a_retry = failed_reads > 0 and frame_number % frames_between_retries == 0
  Standing { awaits_its_turn: not is_due_a_retry, failed_reads }
}

pub spec fn Standing.is_due_a_retry(self) -> Bool { not @awaits_its_turn }

// A tile that isn't loaded, and that a frame wants.
pub data Request {
  // Its skin's position in the pool, and its own in the skin.
  skin: Size,
  index: Size,

  // What its arrival is worth. That's its misses in an ordinary frame, and its gain in a gradual
  // one.
  worth: Size,
  standing: Standing,
}

// A tie goes to the skin that was added first, and then to the coarser tile, whose index is lower.
pub fn is_more_wanted(a: Request, b: Request) -> Bool {
  (a.standing, -a.worth, a.skin, a.index) < (b.standing, -b.worth, b.skin, b.index)
}

// A request that has been given a slot. Its tile will count as used by `uses` of the frame's
// samples, which are those that missed it, or in a gradual frame those that it sharpens.
pub data Load { request: Request, victim: Victim, uses: Size }
