// What the browser keeps of a tour, and when a ride may add to it.
import json
import ./race { Race }
import ./tour { Tour }

pub fn to_keep(tour: Tour) -> Tour? {
  claim result == if tour.stages.size is 1 | 2 { some(tour) } else { none }

  if tour.stages.is_empty() or tour.is_over() { none } else { tour }
}

pub fn read_kept(text: Str) -> Tour? {
  claim if result is some(tour) { tour.stages.size is 1 | 2 }

  to_keep(try json.try_decode<Tour>(text))
}

// Whether the next stage of a tab's `tour` is still to be counted, when the browser has `kept`.
pub fn is_still_to_count(tour: Tour, kept: Tour?) -> Bool {
  claim result == match tour.stages.size {
    0 => kept is none
    1 | 2 => kept == tour
    else => false
  }

  not tour.is_over() and kept == to_keep(tour)
}

// The tour with `race` as its next stage, unless another tab has got there first.
pub fn counted(tour: Tour, race: Race, kept: Tour?) -> Tour? {
  claim result == if is_still_to_count(tour, kept) { some(tour.after(race)) } else { none }

  // Once a stage has counted, no tab can count it again.
  claim if result is some(next) { not is_still_to_count(tour, to_keep(next)) }

  // A ride never takes the place of a kept tour, or of any of its stages.
  claim if result is some(next) and kept is some(was) {
    next.first_road == was.first_road and next.stages[..next.stages.size - 1] == was.stages
  }

  if is_still_to_count(tour, kept) { tour.after(race) } else { none }
}
