// What the browser keeps of a tour.
import json
import ./tour { Tour }

pub fn to_keep(tour: Tour) -> Tour? {
  claim result == if tour.stages.size is 1 | 2 { some(tour) } else { none }

  if tour.stages.is_empty() or tour.is_over() { none } else { tour }
}

pub fn read_kept(text: Str) -> Tour? {
  claim if result is some(tour) { tour.stages.size is 1 | 2 }

  to_keep(try json.try_decode<Tour>(text))
}
