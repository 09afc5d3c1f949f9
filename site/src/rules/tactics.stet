// How a companion rides: up the line, a turn in front, back down the side, and a sprint at the end.
import ./bike { Bike, Controls, cruising_speed, edge, meters }
import ./bunch { bike_length, bike_width }
import ./echelon { lee_side }
import ./help { Pull, pull, shirkers, sulking_watts }
import ./ledger { Ledger }
import ./line {
  Aim, alongside, controls_for, following, is_just_ahead, lead_over, place_behind, steers_for,
  wheel_for, within_reach,
}
import ./race { Race }
import ./riders { Rider, companions, seconds_of }

pub type Role = following | pulling(since: Int) | dropping_back | sprinting

const longest_turn_seconds = 13.0
pub const dropping_speed = 1.6
pub const spent_legs = 0.04
pub const flat_out = 30.0

// How long a turn a rider likes, and how far behind the hardest worker they'll dare to leave it.
data Habit { turn_seconds: F64, dares_to_owe: F64 }

table habit(rider: Rider) -> Habit {
  :anouk  => Habit { turn_seconds: 7.5, dares_to_owe: 1.0 }
  :bram   => Habit { turn_seconds: 3.5, dares_to_owe: 6.5 }
  :chiara => Habit { turn_seconds: 7.0, dares_to_owe: 2.0 }
  :dawit  => Habit { turn_seconds: 6.0, dares_to_owe: 4.0 }
  :you    => Habit { turn_seconds: 6.0, dares_to_owe: 3.0 }
}

// `line` has the riders who can be followed.
pub fn next_role(race: Race, line: [Rider], rider: Rider, role: Role) -> Role {
  // Until the sprint, a rider with no wheel to follow takes a turn, and one who has a wheel
  // doesn't.
  claim if role == :following and result != :sprinting {
    result
      == if wheel_for(race, line, rider) is none {
        Role.pulling(race.ticks)
      } else {
        Role.following
      }
  }

  claim if result is :pulling(_) { wheel_for(race, line, rider) is none }

  if role == :sprinting or race.meters_to_go(rider) < sprint_distance(race, rider) {
    return :sprinting
  }

  has_wheel = wheel_for(race, line, rider) is not none
  match role {
    :dropping_back => if is_at_the_back(race, line, rider) { :following } else { role }
    :pulling(since) if not has_wheel => if is_turn_over(race, line, rider, since) {
      :dropping_back
    } else {
      role
    }
    else => if has_wheel { :following } else { :pulling(race.ticks) }
  }
}

// Fresher legs go from further out, and each road has its own surprises. They all go a little too
// soon, which is the player's chance.
fn sprint_distance(race: Race, rider: Rider) -> F64 {
  whim = F64((race.road.seed * 7 + Int(rider) * 13) % 40)
  130.0 + whim + 130.0 * race.bike(rider).legs
}

fn is_turn_over(race: Race, line: [Rider], rider: Rider, since: Int) -> Bool {
  if not line.any(other => 0.0 < lead_over(race, rider, other) < within_reach) { return false }
  seconds = seconds_of(race.ticks - since)
  owed = companions.map(other => debt(race.ledger, other, rider)).max() else 0
  seconds > longest_turn_seconds
    or race.bike(rider).legs < spent_legs
    or (seconds > habit(rider).turn_seconds and seconds_of(owed) <= habit(rider).dares_to_owe)
}

// How many more ticks `other` has led than `rider`. Unlike an opinion, this counts the sprint too.
fn debt(ledger: Ledger, other: Rider, rider: Rider) -> Int {
  ledger.ticks_led_or_carried(other) - ledger.ticks_led_or_carried(rider)
}

// A player who hangs back isn't waited for, and the rider slots in ahead of them.
fn is_at_the_back(race: Race, line: [Rider], rider: Rider) -> Bool {
  not line.any(other => {
    waits_within = if other == :you { 1.8 } else { within_reach }
    -1.3 < lead_over(race, rider, other) < waits_within
  })
}

pub fn controls(race: Race, line: [Rider], rider: Rider, role: Role) -> Controls {
  spec in_front = wheel_for(race, line, rider)
  spec is_rubbing = shirkers(race, rider).any(other => lead_over(race, other, rider).abs() < 1.2)

  // A leader rides at the effort that `pull` chose, and on its line unless someone is in the way.
  claim if role is :pulling(_) or (role == :following and in_front is none) {
    chosen = pull(race, line, rider)
    is_clear = Rider.all.all(other => not is_just_ahead(race, other, rider))
    identical(result.speed, cruising_speed(chosen.watts, race.wind(rider)))
      and (not is_clear or steers_for(result, race.bike(rider), meters(chosen.across)))
  }

  // A follower edges ahead of a shirker who's alongside, and of nobody else.
  claim if role == :following and in_front is some(ahead) {
    pace = following(race, ahead, rider).speed
    identical(result.speed, if is_rubbing { pace + 0.3 } else { pace })
  }

  // A follower steers for the shelter, and doesn't give way to that shirker.
  claim if role == :following and in_front is some(ahead) {
    is_clear = Rider.all.all(
      other => other == ahead
        or is_rival(race, rider, other)
        or not is_just_ahead(race, other, rider)
    )
    not is_clear or steers_for(result, race.bike(rider), place_behind(race, ahead, rider).1)
  }

  wheel = if role == :following { wheel_for(race, line, rider) } else { none }
  aim = match role {
    :sprinting => Aim { across: race.bike(rider).across.clamp(-2.2, 2.2), speed: flat_out }
    :dropping_back => dropping_back(race, line, rider)
    else => if wheel is some(ahead) {
      holding_place(race, ahead, rider)
    } else {
      pulling(race, line, rider)
    }
  }

  rivals = if wheel is none { [] } else { shirkers_alongside(race, rider) }
  obstacles = Rider.all.filter(other => other != wheel and not rivals.has(other))
  prove if wheel is some(ahead) {
    every other in obstacles { other != ahead and not is_rival(race, rider, other) }
  }

  controls_for(race, rider, aim, obstacles)
}

spec fn is_rival(race: Race, rider: Rider, other: Rider) -> Bool {
  shirkers(race, rider).has(other) and lead_over(race, other, rider).abs() < 1.2
}

fn pulling(race: Race, line: [Rider], rider: Rider) -> Aim {
  Pull { across, watts } = pull(race, line, rider)
  Aim { across: meters(across), speed: cruising_speed(watts, race.wind(rider)) }
}

// With a shirker alongside, a rider edges ahead to get the better of the rubbing.
fn holding_place(race: Race, wheel: Rider, rider: Rider) -> Aim {
  aim = following(race, wheel, rider)
  if shirkers_alongside(race, rider).is_empty() {
    aim
  } else {
    Aim { ..aim, speed: aim.speed + 0.3 }
  }
}

fn shirkers_alongside(race: Race, rider: Rider) -> List<Rider> {
  claim every other: Rider { result.has(other) == is_rival(race, rider, other) }
  claim result.is_empty()
    != shirkers(race, rider).any(other => lead_over(race, other, rider).abs() < 1.2)

  shirkers(race, rider).filter(other => lead_over(race, other, rider).abs() < alongside)
}

// Drifts down the side of the line, an arm's length from whoever is passing.
fn dropping_back(race: Race, line: [Rider], rider: Rider) -> Aim {
  bike = race.bike(rider)
  passing = race.bike(rider_to_let_by(race, line, rider))
  side = side_to_drop(race, rider, passing)
  pace = line.map(other => race.bike(other).speed).max() else bike.speed
  slowest = cruising_speed(sulking_watts, race.wind(rider)) - dropping_speed
  Aim { across: passing.across + side * 1.1, speed: max(pace - dropping_speed, slowest) }
}

// That's usually the nearest. But a new leader who's stuck on the back wheel comes first, since two
// who only kept clear of each other could block the road, and the whole line would slow down.
fn rider_to_let_by(race: Race, line: [Rider], rider: Rider) -> Rider {
  stuck = line.first_where(
    other => is_held_up(race.bike(other), race.bike(rider)) and wheel_for(race, line, other) is none
  )
  others = Rider.all.filter(other => other != rider)
  stuck else others.min_by(other => lead_over(race, other, rider).abs()) else rider
}

fn is_held_up(follower: Bike, ahead: Bike) -> Bool {
  0.0 < ahead.along - follower.along < bike_length + 0.1
    and (ahead.across - follower.across).abs() < bike_width
}

// Cutting across the line would sweep everyone into the gutter, so a rider keeps to the side that
// they're already on. One who's dead ahead swings into the wind, unless there's no road there.
fn side_to_drop(race: Race, rider: Rider, passing: Bike) -> F64 {
  offset = race.bike(rider).across - passing.across
  if offset.abs() > 0.1 { return offset.sign() }
  if passing.across.abs() > edge - 0.8 { return -passing.across.sign() }
  F64(-lee_side(race.felt_wind(rider)))
}
