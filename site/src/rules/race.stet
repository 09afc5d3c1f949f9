// The race itself. It takes everyone's controls for a tick and says what happens, and it doesn't
// know which of them came from a keyboard.
import ./bike { Air, Bike, Controls, cruising_speed, meters, tick_seconds }
import ./bunch { air_around, are_touching, is_ridden_in, moved }
import ./fairness { opinion }
import ./ledger { Carried, Ledger, nothing_carried }
import ./riders { Rider, rider_count, seconds_of }
import ./road { Road, Seed, Wind, race_length }
import ./shelter { FeltWind, shelter_at, wake_drift, wheel_spacing }

// What it takes to lead a breakaway that means to stay away.
pub const tempo_watts = 400.0

// With fewer meters than this to go, the turns stop and everyone thinks of the sprint.
pub const finale_meters = 310.0

const pack_watts = 415.0
const head_start = 95.0

// With nothing carried, the player starts in the middle, and sees two turns before their own.
const starting_order: List<Rider> = [:anouk, :chiara, :you, :dawit, :bram]

// `ledger_ticks` is how many ticks had been credited, to anyone, when the rider was caught.
pub type Fate = racing | finished(milliseconds: Int) | caught(meters: Int, ledger_ticks: Int)

// The front of the main pack.
pub data Pack { along: F64, speed: F64 }

pub type Race {
  pub readonly road: Frozen<Road>,
  pub readonly bikes: List<Bike>,
  pub readonly fates: List<Fate>,
  pub readonly pack: Pack,
  pub readonly ledger: Ledger,
  pub readonly ticks: Int = 0,
}
  claim @bikes.size == rider_count and @fates.size == rider_count
  // Until somebody wins, the ledger has every tick of the race.
  claim @fates.any(fate => fate is :finished(_)) or @ledger.ticks == @ticks

pub fn Race.new(seed: Seed, carried: Carried = nothing_carried) -> Race {
  claim result.ticks == 0 and result.road.seed == seed and result.ledger.carried == carried
  claim every rider: Rider {
    result.is_racing(rider) and result.ledger.ticks_led(rider) == 0
  }

  // Everyone starts with full legs, and at the same speed.
  claim every rider: Rider {
    result.bike(rider).legs == 1.0 and identical(result.bike(rider).speed, result.bike(:you).speed)
  }

  // Whoever carries least starts on the line, and each of the rest 2.1 m behind the one before.
  claim every rider: Rider {
    ahead = Rider.all.count(other => lines_up_before(carried, other, rider))
    identical(result.bike(rider).along, meters(-210 * ahead))
  }

  road = Road(seed)
  wind = road.wind_at(0.0, 0.0)
  Race {
    road: Frozen.of(road),
    bikes: Rider.all.map(rider => starting_bike(starting_place(carried, rider), wind)),
    fates: List.filled(rider_count, Fate.racing),
    pack: Pack { along: -head_start, speed: cruising_speed(pack_watts, wind) },
    ledger: Ledger(carried: carried),
  }
}

// Equals are in the order Anouk, Chiara, the player, Dawit, Bram.
spec fn lines_up_before(carried: Carried, rider: Rider, other: Rider) -> Bool {
  usual_places = [3, 1, 5, 2, 4]
  (mine, theirs) = (carried[Int(rider)], carried[Int(other)])
  mine < theirs or (mine == theirs and usual_places[Int(rider)] < usual_places[Int(other)])
}

// How many start ahead of `rider`.
fn starting_place(carried: Carried, rider: Rider) -> Int {
  claim result == Rider.all.count(other => lines_up_before(carried, other, rider))

  line_up = starting_order.sorted_by(other => carried[Int(other)])
  line_up.find(rider) else panic("everyone has a place at the start")
}

fn starting_bike(place: Int, wind: Wind) -> Bike {
  rolling = Bike { along: 0.0, across: 0.0, speed: cruising_speed(tempo_watts, wind) }
  stagger = wake_drift(wheel_spacing, rolling.feels(wind))
  Bike { ..rolling, along: meters(-place * wheel_spacing), across: meters((place - 2) * stagger) }
}

pub fn Race.seconds(self) -> F64 { seconds_of(@ticks) }
pub fn Race.bike(self, rider: Rider) -> Bike { @bikes[Int(rider)] }
pub fn Race.fate(self, rider: Rider) -> Fate { @fates[Int(rider)] }
pub fn Race.is_racing(self, rider: Rider) -> Bool { @fate(rider) == :racing }
pub fn Race.has_finished(self, rider: Rider) -> Bool { @fate(rider) is :finished(_) }
pub fn Race.is_over(self) -> Bool { not @fates.has(:racing) }
pub fn Race.is_won(self) -> Bool { @fates.any(fate => fate is :finished(_)) }
pub fn Race.meters_to_go(self, rider: Rider) -> F64 { max(race_length - @bike(rider).along, 0.0) }

pub fn Race.wind(self, rider: Rider) -> Wind {
  // It's the wind where this rider is, at this moment.
  claim identical(result, @road.wind_at(@bikes[Int(rider)].along, seconds_of(@ticks)))

  @road.wind_at(@bike(rider).along, @seconds())
}

pub fn Race.felt_wind(self, rider: Rider) -> FeltWind {
  claim result == @bikes[Int(rider)].feels(@wind(rider))

  @bike(rider).feels(@wind(rider))
}

// What the page shows, and what `advance` has the rider ride in.
pub fn Race.air(self, rider: Rider) -> Air {
  claim result.felt == @felt_wind(rider)
  claim result.shelter
    == shelter_at(@bikes[Int(rider)].spot(), @felt_wind(rider), @bikes.map(bike => bike.spot()))

  air_around(@bike(rider), @bikes, @road, @seconds())
}

// The other claims ask these questions of a race, so here is what their answers mean.
pub proof fn questions_are_answered(race: Race, rider: Rider) {
  claim identical(race.bike(rider), race.bikes[Int(rider)])
  claim race.fate(rider) == race.fates[Int(rider)]
  claim race.is_racing(rider) == (race.fates[Int(rider)] is :racing)
  claim race.has_finished(rider) == (race.fates[Int(rider)] is :finished(_))
  claim race.is_over() == race.fates.all(fate => fate is :finished(_) | :caught(_, _))
  claim race.is_won() == any fate in race.fates { fate is :finished(_) }
  claim race.seconds() == F64(race.ticks) / 50.0
}

// The bikes that a rider can touch. Those who have finished aren't in the way of anyone racing.
pub fn Race.in_the_way_of(self, rider: Rider) -> List<Bike> {
  claim every other: Rider {
    if not @has_finished(other) {
      any bike in result { identical(bike, @bike(other)) }
    }
  }

  claim every bike in result {
    any other: Rider {
      identical(bike, @bike(other)) and not (@is_racing(rider) and @has_finished(other))
    }
  }

  Rider.all
    .filter(other => not (@is_racing(rider) and @has_finished(other)))
    .map(other => @bike(other))
}

// How long the pack would take to get to where this rider is now.
pub fn Race.seconds_clear(self, rider: Rider) -> F64 {
  max(@bike(rider).along - @pack.along, 0.0) / @pack.speed
}

// Who's at the front. It takes a whole centimeter to pass the rider who's there already.
pub fn Race.leader(self) -> Rider? {
  claim (result is none) == (@is_won() or @is_over())
  claim if result is some(leader) {
    @is_racing(leader) and every other: Rider {
      if @is_racing(other) { @bike(other).spot().along <= @bike(leader).spot().along }
    }
  }

  // A rider who draws level hasn't taken the lead.
  claim if result is some(leader) and @ledger.turns.last() is some(turn) {
    leader == turn.rider
      or not @is_racing(turn.rider)
      or @bike(leader).spot().along > @bike(turn.rider).spot().along
  }

  if @is_won() { return none }
  last_leader = @ledger.turns.last()?.rider
  Rider.all
    .filter(rider => @is_racing(rider))
    .max_by(rider => (@bike(rider).spot().along, last_leader == rider))
}

// Whether everyone has made up their mind about everyone else.
pub fn Race.are_opinions_settled(self) -> Bool {
  claim result == not (@leader() is some(leader) and 1600.0 - @bike(leader).along >= 310.0)

  leader = @leader() else return true
  not (@meters_to_go(leader) >= finale_meters)
}

// Runs one tick. `controls` are in the order of `Rider.all`.
pub fn Race.advance(edit self, controls: [Controls]) {
  require controls.size == rider_count

  claim @ticks == old @ticks + (if (old self).is_over() { 0 } else { 1 })

  // The tick goes to whoever was in front when it began, and to nobody else.
  claim every rider: Rider {
    @ledger.ticks_led(rider)
      == (old self).ledger.ticks_led(rider) + (if (old self).leader() == rider { 1 } else { 0 })
  }

  // It goes on the end of the ledger, where the remarks look for it.
  claim if (old self).leader() is none {
    identical(@ledger, old @ledger)
  } else {
    @ledger.is_a_tick_on_from(old @ledger, not (old self).are_opinions_settled())
  }

  // It sways opinions only if they hadn't settled when it began.
  claim every rider: Rider {
    is_swaying = (old self).leader() == rider and not (old self).are_opinions_settled()
    @ledger.ticks_judged(rider)
      == (old self).ledger.ticks_judged(rider) + (if is_swaying { 1 } else { 0 })
  }

  // Nothing that happens once the leader is inside the last 310 m changes what anyone thinks.
  claim if (old self).are_opinions_settled() {
    every judge: Rider {
      every rider: Rider {
        opinion(@ledger, judge, rider) == opinion(old @ledger, judge, rider)
      }
    }
  }

  // Every bike is moved by the same rule.
  claim if not (old self).is_over() {
    every rider: Rider {
      identical(
        @bike(rider),
        moved(
          (old self).bike(rider),
          controls[Int(rider)],
          old @bikes,
          (old self).in_the_way_of(rider),
          old @road,
          old @seconds(),
        ),
      )
    }
  }

  // Each is ridden in its own rider's air.
  claim if not (old self).is_over() {
    every rider: Rider {
      if (old self).air(rider) returns air {
        is_ridden_in(
          air,
          @bike(rider),
          (old self).bike(rider),
          controls[Int(rider)],
          (old self).in_the_way_of(rider),
        )
      }
    }
  }

  // Nobody who's still racing is slowed or pushed by a rider who has finished. With only those
  // nearby, they ride as freely as if they were alone, in the same air as the page shows.
  claim every rider: Rider {
    if (old self).is_racing(rider)
        and is_clear_but_for_finishers(old self, rider)
        and (old self).air(rider) returns air {
      identical(@bike(rider), (old self).bike(rider).ridden(controls[Int(rider)], air))
    }
  }

  // Each bike gets further along.
  claim every i in 0..rider_count {
    if not (old self).is_over() and old @bikes[i].along.abs() <= 100_000.0 {
      not (@bikes[i].along < old @bikes[i].along + 0.079)
    }
  }

  claim identical(@road, old @road) and @ledger.carried == old @ledger.carried

  // A result stands.
  claim every i in 0..rider_count { old @fates[i] == :racing or @fates[i] == old @fates[i] }

  // A rider finishes on reaching the line, and is caught when the pack reaches them, and no sooner.
  claim every i in 0..rider_count {
    if old @fates[i] == :racing {
      is_right_fate(@fates[i], old @bikes[i].along, @bikes[i].along, @pack.along, old @seconds())
    }
  }

  claim every i in 0..rider_count {
    if old @fates[i] == :racing and @fates[i] is :caught(_, recorded) { recorded == @ledger.ticks }
  }

  claim if not (old self).is_over() {
    identical(@pack, chased(old @pack, @road.wind_at(old @pack.along, old @seconds())))
  }

  claim if (old self).is_over() { identical(self, old self) }

  prove every rider: Rider {
    if @is_racing(rider) and is_clear_but_for_finishers(self, rider) {
      @in_the_way_of(rider).filter(other => are_touching(@bike(rider), other)).is_empty()
    }
  } by {
    finishers_are_not_touched(self, rider)
  }

  if @is_over() { return }
  (leader, is_judged) = (@leader(), not @are_opinions_settled())
  seconds = @seconds()
  bikes = Rider.all.map(
    rider => moved(
      @bike(rider),
      controls[Int(rider)],
      @bikes,
      @in_the_way_of(rider),
      @road,
      seconds,
    )
  )
  pack = chased(@pack, @road.wind_at(@pack.along, seconds))
  if leader is some(rider) { @ledger.credit(rider, is_judged) }
  fates = List.filled_by(
    rider_count,
    i => fate_after(@fates[i], @bikes[i].along, bikes[i].along, pack, seconds, @ledger.ticks),
  )

  @ticks += 1
  @bikes = bikes
  @pack = pack
  @fates = fates
}

// Whether everyone within a bike's length and width of `rider` has finished.
spec fn is_clear_but_for_finishers(race: Race, rider: Rider) -> Bool {
  bike = race.bike(rider)
  every i, other in race.bikes {
    i == Int(rider)
      or race.fates[i] is :finished(_)
      or (bike.along - other.along).abs() >= 1.7
      or (bike.across - other.across).abs() >= 0.56
  }
}

proof fn finishers_are_not_touched(race: Race, rider: Rider) {
  claim if race.is_racing(rider) and is_clear_but_for_finishers(race, rider) {
    race.in_the_way_of(rider).filter(other => are_touching(race.bike(rider), other)).is_empty()
  }
}

// The pack has so many legs that it never tires, and rides at one effort from start to finish.
fn chased(pack: Pack, wind: Wind) -> Pack {
  claim identical(result.along, pack.along + result.speed * 0.02)

  speed = pack.speed + (cruising_speed(pack_watts, wind) - pack.speed) * 0.5 * tick_seconds
  Pack { along: pack.along + speed * tick_seconds, speed }
}

// Whether this is the right fate for a rider who rode from `from` to `to`, in the tick that began
// at `seconds`, and at whose end the pack was at `pack`.
spec fn is_right_fate(fate: Fate, from: F64, to: F64, pack: F64, seconds: F64) -> Bool {
  match fate {
    :racing => not (to >= 1600.0) and not (pack >= to)
    :caught(meters, _) => to < 1600.0 and pack >= to and (to < 0.0 or F64(meters) == to.floor())
    :finished(milliseconds) => to >= 1600.0 and milliseconds == crossing_time(from, to, seconds)
  }
}

// The fate of a rider who rode from `from` to `to`, in the tick that began at `seconds`.
fn fate_after(fate: Fate, from: F64, to: F64, pack: Pack, seconds: F64, ledger_ticks: Int) -> Fate {
  claim if fate == :racing {
    is_right_fate(result, from, to, pack.along, seconds)
  } else {
    result == fate
  }

  claim if fate == :racing and result is :caught(_, recorded) { recorded == ledger_ticks }

  if fate != :racing { return fate }
  if to >= race_length { return :finished(crossing_time(from, to, seconds)) }
  if pack.along >= to { :caught(to.to_int_clamped(), ledger_ticks) } else { :racing }
}

// This is the photo finish, in milliseconds, for riders who cross the line in the same tick. It
// goes by the ground covered, since touching a wheel cuts a bike's speed after it has moved.
fn crossing_time(from: F64, to: F64, seconds: F64) -> Int {
  // It falls within the tick, when a rider who moved evenly was on the line, to the millisecond.
  spec elapsed = F64(result) - seconds * 1000.0
  claim if 1599.0 <= from < 1600.0 <= to <= 1601.0
      and to - from >= 0.01
      and 0.0 <= seconds <= 1000.0 {
    -0.51 <= elapsed <= 20.51 and (elapsed - 20.0 * (1600.0 - from) / (to - from)).abs() <= 0.51
  }

  crossed_at = seconds + tick_seconds * (race_length - from) / (to - from)
  (crossed_at * 1000.0).round().to_int_clamped()
}

// Opinions that have settled stay settled, so the claims about one tick cover the rest of the race.
pub fn settling_is_final(race: Race, controls: [Controls]) -> Bool {
  require race.are_opinions_settled(), controls.size == rider_count
  require race.bikes.all(bike => bike.along.abs() <= 100_000.0)

  claim result

  leader = race.leader()
  var after = copy race
  after.advance(controls)

  // Only tests rule out a place that isn't a number.
  if after.bikes.any(bike => not (bike.along.abs() <= 100_000.0)) { return true }
  if race.is_won() {
    prove any i in 0..rider_count { race.fates[i] is :finished(_) }
    prove after.is_won()
  }

  if race.is_over() {
    prove after.is_over()
  }

  if leader is some(was) and after.leader() is some(now) {
    prove race.bike(was).along > 1290.0
    prove not (after.bike(was).along < race.bike(was).along + 0.079)
    prove after.bike(was).along > 1290.07
    prove after.bike(now).along.abs() <= 100_000.0 and after.bike(was).along.abs() <= 100_000.0
    if after.is_racing(was) {
      prove after.bike(was).spot().along >= 129_005
      prove after.bike(now).spot().along >= 129_005
      prove after.bike(now).along > 1290.0
    } else {
      prove after.fate(was) is :caught(_, _)
      prove after.pack.along >= after.bike(was).along
      prove not (after.pack.along >= after.bike(now).along)
    }

    prove after.bike(now).along > 1290.0
  }

  after.are_opinions_settled()
}
