// Going back to ride the finish of a race again.
import ./ride { Ride }

const finish_meters = 400.0

// `moment` is the whole ride as it was when the player came to the finish. `number` is the try
// that's being ridden, and the first is the one that came from the start line.
pub type Tries { pub readonly moment: Ride?, pub readonly number: Int }
  // Nobody is taken back to a race that they're out of, or to further out than 400 m.
  claim if @moment is some(ride) { is_riding_the_finish(ride) } else { @number == 1 }
  claim @number >= 1

spec fn is_riding_the_finish(ride: Ride) -> Bool {
  ride.race.fate(:you) == :racing and 1600.0 - ride.race.bike(:you).along <= 400.0
}

pub fn Tries.new() -> Tries {
  claim result.moment is none and result.number == 1

  Tries { moment: none, number: 1 }
}

// Call this after every tick.
pub fn Tries.watch(edit self, ride: Ride) {
  // The first such moment is kept, and no later one takes its place.
  claim if old @moment is none and is_riding_the_finish(ride) {
    identical(@moment, some(ride)) and @number == 1
  } else {
    identical(self, old self)
  }

  is_near = ride.race.is_racing(:you) and ride.race.meters_to_go(:you) <= finish_meters
  if is_near and @moment is none { @moment = ride }
}

// Begins the next try, and returns the ride to go on from.
pub fn Tries.go_back(edit self) -> Ride {
  require @moment is not none

  claim identical(some(result), old @moment) and identical(@moment, old @moment)
  claim @number == old @number + 1

  @number += 1
  @moment else panic("that was required")
}
