// What both kinds of frame share: a tile's request to be read, and its place in line.

import ./occupancy { Victim }

// A tile that was missed, or is stale. `skin` is its skin's position in the pool, and `index` its
// own in the skin.
pub data Request { skin: Size, index: Size, misses: Size, failed_reads: Size, is_due_a_retry: Bool }

const frames_between_retries = 8

// A tile that couldn't be read usually waits behind the others, or it could spoil every frame's
// loading. Now and then it goes ahead of them, or a moving camera could keep it out for good.
pub fn is_due_a_retry(failed_reads: Size, frame_number: Size) -> Bool {
  failed_reads > 0 and frame_number % frames_between_retries == 0
}

// The place in line that a tile's failed reads give it, however much it's wanted. The least is
// first.
pub fn standing(failed_reads: Size, is_due: Bool) -> (Bool, Size) { (not is_due, failed_reads) }

pub fn Request.standing(self) -> (Bool, Size) { standing(@failed_reads, @is_due_a_retry) }

pub data Load { request: Request, victim: Victim }

// A tie goes to the skin that was added first, and then to the coarser tile, whose index is lower.
pub fn is_more_wanted(a: Request, b: Request) -> Bool {
  (a.standing(), -a.misses, a.skin, a.index) < (b.standing(), -b.misses, b.skin, b.index)
}
