// Who starts where.
import ./bike { Bike, meters }
import ./ledger { Carried }
import ./riders { Rider }
import ./road { Wind }
import ./shelter { wake_drift, wheel_spacing }

// With nothing carried, the player starts in the middle, and sees two turns before their own.
const starting_order: List<Rider> = [:anouk, :chiara, :you, :dawit, :bram]

// Equals are in the order Anouk, Chiara, the player, Dawit, Bram.
pub spec fn lines_up_before(carried: Carried, rider: Rider, other: Rider) -> Bool {
  usual_places = [3, 1, 5, 2, 4]
  (mine, theirs) = (carried[Int(rider)], carried[Int(other)])
  mine < theirs or (mine == theirs and usual_places[Int(rider)] < usual_places[Int(other)])
}

// How many start ahead of `rider`.
pub fn starting_place(carried: Carried, rider: Rider) -> Int {
  claim result == Rider.all.count(other => lines_up_before(carried, other, rider))

  line_up = starting_order.sorted_by(other => carried[Int(other)])
  line_up.find(rider) else panic("everyone has a place at the start")
}

pub fn starting_bike(place: Int, speed: F64, wind: Wind) -> Bike {
  rolling = Bike { along: 0.0, across: 0.0, speed }
  stagger = wake_drift(wheel_spacing, rolling.feels(wind))
  Bike { ..rolling, along: meters(-place * wheel_spacing), across: meters((place - 2) * stagger) }
}
