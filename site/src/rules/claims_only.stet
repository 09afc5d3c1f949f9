// Nothing calls these functions, or imports this file. Each exists to carry a claim that compares
// one moment of a race with a later one, which `stet prove` proves like any other.
//
// They aren't `proof fn`s because each changes a copy of its argument, and proof code may only do
// that by calls that are proved not to panic.
import ./banter { remark }
import ./bike { Controls }
import ./fairness { opinion }
import ./ledger { Ledger }
import ./player { Input }
import ./race { Race }
import ./results { percent_for_verdict, percent_led }
import ./ride { Ride }
import ./riders { Rider, rider_count }
import ./tries { Tries }

// Opinions that have settled stay settled, so the claims about one tick cover the rest of the race.
fn settling_is_final(race: Race, controls: [Controls]) -> Bool {
  require race.are_opinions_settled(), controls.size == rider_count
  require race.bikes.all(bike => bike.along.abs() <= 100_000.0)

  claim result

  leader = race.leader()
  var after = copy race
  after.advance(controls)

  // Only tests rule out a place that isn't a number.
  if after.bikes.any(bike => not (bike.along.abs() <= 100_000.0)) { return true }
  if race.is_won() {
    prove any i in 0..rider_count { race.fates[i] is :finished(_) }
    prove after.is_won()
  }

  if race.is_over() {
    prove after.is_over()
  }

  if leader is some(was) and after.leader() is some(now) {
    prove race.bike(was).along > 1290.0
    prove not (after.bike(was).along < race.bike(was).along + 0.079)
    prove after.bike(was).along > 1290.07
    prove after.bike(now).along.abs() <= 100_000.0 and after.bike(was).along.abs() <= 100_000.0
    if after.is_racing(was) {
      prove after.bike(was).spot().along >= 129_005
      prove after.bike(now).spot().along >= 129_005
      prove after.bike(now).along > 1290.0
    } else {
      prove after.fate(was) is :caught(_, _)
      prove after.pack.along >= after.bike(was).along
      prove not (after.pack.along >= after.bike(now).along)
    }

    prove after.bike(now).along > 1290.0
  }

  after.are_opinions_settled()
}

// Once opinions have settled, a remark can only run its course, and no new one begins.
fn no_remark_begins_late(take race: Race, controls: [Controls]) -> Bool {
  require race.are_opinions_settled(), controls.size == rider_count

  claim result

  before = remark(race)
  var after = race
  after.advance(controls)
  remark(after) is none or remark(after) == before
}

// The verdict goes by a rider's share on the chart, up to the tick on which they're caught. Nothing
// that the others ride after that changes it.
fn verdict_stops_when_caught(race: Race, rider: Rider, controls: [Controls]) -> Bool {
  require controls.size == rider_count

  claim result

  var after = copy race
  after.advance(controls)
  if race.fate(rider) is :caught(_, _) {
    percent_for_verdict(after, rider) == percent_for_verdict(race, rider)
  } else {
    percent_for_verdict(after, rider) == percent_led(after.ledger, rider)
  }
}

// A tick at the front never lowers anyone's opinion of the rider who led it.
fn leading_never_offends(
  take ledger: Ledger,
  judge: Rider,
  leader: Rider,
  is_judged: Bool,
) -> Bool {
  claim result

  before = opinion(ledger, judge, leader)
  var after = ledger
  after.credit(leader, is_judged)
  Int(opinion(after, judge, leader)) <= Int(before)
}

// Whatever keys a try is ridden with, and wherever it's left, the next begins just as it did. A
// tick depends on nothing but the ride and the keys, so the same keys give the same finish.
fn starts_of_two_tries(take so_far: Tries, keys: [Input]) -> (Ride, Ride) {
  require so_far.moment is not none

  claim identical(result.0, result.1)

  var tries = so_far
  start = tries.go_back()
  var ride = copy start
  for input in keys {
    ride.tick(input)
    tries.watch(ride)
  }

  (start, tries.go_back())
}
