// A race with riders on the bikes.
import ./bike { Controls }
import ./help { worth_following }
import ./line { wheel_for }
import ./player { Input }
import ./race { Race }
import ./riders { Rider, companions, rider_count }
import ./road { Seed }
import ./tactics { Role, spent_legs }

pub type Ride { pub readonly race: Race, roles: List<Role> }

pub fn Ride.new(seed: Seed) -> Ride {
  Ride { race: Race(seed), roles: List.filled(rider_count, Role.following) }
}

pub fn Ride.role(self, rider: Rider) -> Role { @roles[Int(rider)] }

// The companions who can be followed.
pub fn Ride.companions_in_line(self) -> List<Rider> {
  companions.filter(rider => @can_be_followed(rider))
}

fn Ride.can_be_followed(self, rider: Rider) -> Bool {
  is_spent = @race.bike(rider).legs < spent_legs and @role(rider) == :following
  @race.is_racing(rider) and @role(rider) is not :dropping_back and not is_spent
}

// Runs one tick. With no input, the player's bike is ridden as a companion would ride it.
pub fn Ride.tick(edit self, input: Input?) {
  others = @companions_in_line()
  is_player_in_line =
    @can_be_followed(:you) and (input.map(keys => player.is_in_line(@race, others, keys)) else true)
  line: List<Rider> = if is_player_in_line { others + [Rider.you] } else { others }

  for rider in Rider.all {
    @roles[Int(rider)] = if rider == :you and input is not none {
      :following
    } else {
      tactics.next_role(@race, @line_for(rider, line), rider, @role(rider))
    }
  }

  @race.advance(Rider.all.map(rider => @controls(rider, line, input)))
}

fn Ride.controls(self, rider: Rider, line: [Rider], input: Input?) -> Controls {
  if not @race.is_racing(rider) { return Controls { steer: 0.0, speed: 8.0 } }
  if rider == :you and input is some(keys) {
    return player.controls(@race, @companions_in_line(), keys)
  }

  tactics.controls(@race, @line_for(rider, line), rider, @role(rider))
}

fn Ride.line_for(self, rider: Rider, line: [Rider]) -> List<Rider> {
  worth_following(@race, line, rider).filter(other => other != rider)
}

// How the race ends if everyone rides on by themselves from here.
pub fn Ride.played_out(self) -> Race {
  claim result.is_over()

  var rest = copy self
  while not rest.race.is_over() { rest.tick(none) }
  rest.race
}

// The companion whom the player would do best to follow.
pub fn Ride.wheel_for_player(self) -> Rider? { wheel_for(@race, @companions_in_line(), :you) }
