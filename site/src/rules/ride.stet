// A race with riders on the bikes.
import ./bike { Controls }
import ./bunch { moved }
import ./help { is_welcome_ahead, worth_following }
import ./ledger { Carried, nothing_carried }
import ./line { wheel_for }
import ./player { Input }
import ./race { Race }
import ./riders { Rider, companions, rider_count }
import ./road { Seed }
import ./shelter { good_shelter, shelter_from }
import ./tactics { Role, spent_legs }

pub type Ride { pub readonly race: Race, roles: List<Role> }
  claim @roles.size == rider_count

pub fn Ride.new(seed: Seed, carried: Carried = nothing_carried) -> Ride {
  Ride { race: Race(seed, carried: carried), roles: List.filled(rider_count, Role.following) }
}

pub fn Ride.role(self, rider: Rider) -> Role { @roles[Int(rider)] }

// The companions who can be followed.
pub fn Ride.companions_in_line(self) -> List<Rider> {
  claim every rider in result {
    rider != :you and @race.is_racing(rider) and @role(rider) != :dropping_back
  }

  claim every rider: Rider {
    if rider != :you
        and @race.is_racing(rider)
        and @role(rider) != :dropping_back
        and @race.bike(rider).legs >= 0.04 {
      result.has(rider)
    }
  }

  companions.filter(rider => @can_be_followed(rider))
}

fn Ride.can_be_followed(self, rider: Rider) -> Bool {
  is_spent = @race.bike(rider).legs < spent_legs and @role(rider) == :following
  @race.is_racing(rider) and @role(rider) is not :dropping_back and not is_spent
}

// Runs one tick. With no input, the player's bike is ridden as a companion would ride it.
pub fn Ride.tick(edit self, input: Input?) {
  spec before = old @race

  // Each companion takes up the role that they chose.
  claim every rider: Rider {
    if rider != :you or input is none {
      wheels = (old self).line_for(rider, (old self).line(input))
      @role(rider) == tactics.next_role(before, wheels, rider, (old self).role(rider))
    }
  }

  // Each bike is moved by its own rider's controls, for that new role.
  claim if not before.is_over() {
    every rider: Rider {
      decided = Ride { race: before, roles: @roles }
      chosen = decided.controls(rider, (old self).line(input), input)
      identical(
        @race.bike(rider),
        moved(
          before.bike(rider),
          chosen,
          before.bikes,
          before.in_the_way_of(rider),
          before.road,
          before.seconds(),
        ),
      )
    }
  }

  // It's one tick of the race, and so is credited once.
  claim @race.ticks == before.ticks + (if before.is_over() { 0 } else { 1 })
  claim every rider: Rider {
    @race.ledger.ticks_led(rider)
      == before.ledger.ticks_led(rider) + (if before.leader() == rider { 1 } else { 0 })
  }

  claim carries_on(@race, before)

  line = @line(input)
  @roles = Rider.all.map(rider => @next_role(rider, line, input))
  @race.advance(Rider.all.map(rider => @controls(rider, line, input)))
}

// Everyone who can be followed.
fn Ride.line(self, input: Input?) -> List<Rider> {
  claim every rider: Rider {
    rider == :you or result.has(rider) == @companions_in_line().has(rider)
  }

  others = @companions_in_line()
  is_player_in_line =
    @can_be_followed(:you) and (input.map(keys => player.is_in_line(@race, others, keys)) else true)
  if is_player_in_line { others + [Rider.you] } else { others }
}

fn Ride.next_role(self, rider: Rider, line: [Rider], input: Input?) -> Role {
  if rider == :you and input is not none { return :following }
  tactics.next_role(@race, @line_for(rider, line), rider, @role(rider))
}

fn Ride.controls(self, rider: Rider, line: [Rider], input: Input?) -> Controls {
  // The keys ride the player's bike, and no other.
  claim if @race.is_racing(rider) {
    if rider == :you and input is some(keys) {
      identical(result, player.controls(@race, @companions_in_line(), keys))
    } else {
      identical(result, tactics.controls(@race, @line_for(rider, line), rider, @role(rider)))
    }
  }

  if not @race.is_racing(rider) { return Controls { steer: 0.0, speed: 8.0 } }
  if rider == :you and input is some(keys) {
    return player.controls(@race, @companions_in_line(), keys)
  }

  tactics.controls(@race, @line_for(rider, line), rider, @role(rider))
}

// The wheels that `rider` is willing to follow.
fn Ride.line_for(self, rider: Rider, line: [Rider]) -> List<Rider> {
  claim every other: Rider {
    result.has(other)
      == (other != rider and line.has(other) and is_welcome_ahead(@race, line, rider, other))
  }

  worth_following(@race, line, rider).filter(other => other != rider)
}

// How the race ends if everyone rides on by themselves from here.
pub fn Ride.played_out(self) -> Race {
  claim result.is_over() and carries_on(result, @race)

  var rest = copy self
  while not rest.race.is_over() { rest.tick(none) }

  rest.race
}

// Whether `later` has the road and the carried ticks of `earlier`, and every result that it had.
spec fn carries_on(later: Race, earlier: Race) -> Bool {
  identical(later.road, earlier.road)
    and later.ledger.carried == earlier.ledger.carried
    and every rider: Rider {
      earlier.is_racing(rider) or later.fate(rider) == earlier.fate(rider)
    }
}

// The companion whom the player would do best to follow. It's only advice, and the keys don't use
// it.
pub fn Ride.wheel_for_player(self) -> Rider? {
  spec others = @companions_in_line()

  // A player who's well sheltered is never drawn away to a wheel that gives less, or to one that
  // gives the same from further ahead. Otherwise it's the nearest.
  claim if others.any(other => shelter_given(@race, other) >= 60) {
    result is some(wheel) and is_best_shelter(@race, others, wheel)
  } else {
    result == wheel_for(@race, others, :you)
  }

  line = @companions_in_line()
  best = best_shelter(@race, line)
  if best is none { wheel_for(@race, line, :you) } else { best }
}

// The one of `line` who shelters the player most, if that's good shelter.
fn best_shelter(race: Race, line: [Rider]) -> Rider? {
  claim (result is none) == line.all(other => shelter_given(race, other) < 60)
  claim if result is some(wheel) { is_best_shelter(race, line, wheel) }

  (spot, wind) = (race.bike(:you).spot(), race.felt_wind(:you))
  best = try line.max_by(other => {
    wheel = race.bike(other).spot()
    (shelter_from(wheel, spot, wind), -wheel.along)
  })

  if shelter_from(race.bike(best).spot(), spot, wind) >= good_shelter { best } else { none }
}

// Whether none of `line` gives the player more than `wheel` does, or as much from nearer.
spec fn is_best_shelter(race: Race, line: [Rider], wheel: Rider) -> Bool {
  line.has(wheel) and every other in line {
    shelter_given(race, other) < shelter_given(race, wheel)
      or (shelter_given(race, other) == shelter_given(race, wheel)
        and race.bike(other).spot().along >= race.bike(wheel).spot().along)
  }
}

// How much shelter `other` gives the player.
spec fn shelter_given(race: Race, other: Rider) -> Int {
  shelter_from(race.bike(other).spot(), race.bike(:you).spot(), race.felt_wind(:you))
}
