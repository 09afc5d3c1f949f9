// The race itself: where everyone is, and what can be asked about that. tick.stet moves it on.
import ./bike { Air, Bike, Controls, cruising_speed, meters }
import ./bunch { air_around, are_touching, is_ridden_in, moved }
import ./fairness { opinion }
import ./fate { Fate, fate_after, is_right_fate }
import ./ledger { Carried, Ledger, nothing_carried }
import ./line_up { lines_up_before, starting_bike, starting_place }
import ./pack { Pack, chased }
import ./riders { Rider, rider_count, seconds_of }
import ./road { Road, Seed, Wind, race_length }
import ./shelter { FeltWind, shelter_at }

part tick, race_lemmas

// What it takes to lead a breakaway that means to stay away.
pub const tempo_watts = 400.0

// With fewer meters than this to go, the turns stop and everyone thinks of the sprint.
pub const finale_meters = 310.0

pub type Race {
  pub readonly road: Frozen<Road>,
  pub readonly bikes: List<Bike>,
  pub readonly fates: List<Fate>,
  pub readonly pack: Pack,
  pub readonly ledger: Ledger,
  pub readonly ticks: Int = 0,
}
  claim @bikes.size == rider_count and @fates.size == rider_count
  // Until somebody wins, the ledger has every tick of the race.
  claim @fates.any(fate => fate is :finished(_)) or @ledger.ticks == @ticks

pub fn Race.new(seed: Seed, carried: Carried = nothing_carried) -> Race {
  claim result.ticks == 0 and result.road.seed == seed and result.ledger.carried == carried
  claim every rider: Rider {
    result.is_racing(rider) and result.ledger.ticks_led(rider) == 0
  }

  // Everyone starts with full legs, and at the same speed.
  claim every rider: Rider {
    result.bike(rider).legs == 1.0 and identical(result.bike(rider).speed, result.bike(:you).speed)
  }

  // Whoever carries least starts on the line, and each of the rest 2.1 m behind the one before.
  claim every rider: Rider {
    ahead = Rider.all.count(other => lines_up_before(carried, other, rider))
    identical(result.bike(rider).along, meters(-210 * ahead))
  }

  road = Road(seed)
  wind = road.wind_at(0.0, 0.0)
  speed = cruising_speed(tempo_watts, wind)
  Race {
    road: Frozen.of(road),
    bikes: Rider.all.map(rider => starting_bike(starting_place(carried, rider), speed, wind)),
    fates: List.filled(rider_count, Fate.racing),
    pack: Pack(wind),
    ledger: Ledger(carried: carried),
  }
}

pub fn Race.seconds(self) -> F64 { seconds_of(@ticks) }
pub fn Race.bike(self, rider: Rider) -> Bike { @bikes[Int(rider)] }
pub fn Race.fate(self, rider: Rider) -> Fate { @fates[Int(rider)] }
pub fn Race.is_racing(self, rider: Rider) -> Bool { @fate(rider) == :racing }
pub fn Race.has_finished(self, rider: Rider) -> Bool { @fate(rider) is :finished(_) }
pub fn Race.is_over(self) -> Bool { not @fates.has(:racing) }
pub fn Race.is_won(self) -> Bool { @fates.any(fate => fate is :finished(_)) }
pub fn Race.meters_to_go(self, rider: Rider) -> F64 { max(race_length - @bike(rider).along, 0.0) }

pub fn Race.wind(self, rider: Rider) -> Wind {
  // It's the wind where this rider is, at this moment.
  claim identical(result, @road.wind_at(@bikes[Int(rider)].along, seconds_of(@ticks)))

  @road.wind_at(@bike(rider).along, @seconds())
}

pub fn Race.felt_wind(self, rider: Rider) -> FeltWind {
  claim result == @bikes[Int(rider)].feels(@wind(rider))

  @bike(rider).feels(@wind(rider))
}

// What the page shows, and what `advance` has the rider ride in.
pub fn Race.air(self, rider: Rider) -> Air {
  claim result.felt == @felt_wind(rider)
  claim result.shelter
    == shelter_at(@bikes[Int(rider)].spot(), @felt_wind(rider), @bikes.map(bike => bike.spot()))

  air_around(@bike(rider), @bikes, @road, @seconds())
}

// The bikes that a rider can touch. Those who have finished aren't in the way of anyone racing.
pub fn Race.in_the_way_of(self, rider: Rider) -> List<Bike> {
  claim every other: Rider {
    if not @has_finished(other) {
      any bike in result { identical(bike, @bike(other)) }
    }
  }

  claim every bike in result {
    any other: Rider {
      identical(bike, @bike(other)) and not (@is_racing(rider) and @has_finished(other))
    }
  }

  Rider.all
    .filter(other => not (@is_racing(rider) and @has_finished(other)))
    .map(other => @bike(other))
}

// How long the pack would take to get to where this rider is now.
pub fn Race.seconds_clear(self, rider: Rider) -> F64 {
  max(@bike(rider).along - @pack.along, 0.0) / @pack.speed
}

// Who's at the front. It takes a whole centimeter to pass the rider who's there already.
pub fn Race.leader(self) -> Rider? {
  claim (result is none) == (@is_won() or @is_over())
  claim if result is some(leader) {
    @is_racing(leader) and every other: Rider {
      if @is_racing(other) { @bike(other).spot().along <= @bike(leader).spot().along }
    }
  }

  // A rider who draws level hasn't taken the lead.
  claim if result is some(leader) and @ledger.turns.last() is some(turn) {
    leader == turn.rider
      or not @is_racing(turn.rider)
      or @bike(leader).spot().along > @bike(turn.rider).spot().along
  }

  if @is_won() { return none }
  last_leader = @ledger.turns.last()?.rider
  Rider.all
    .filter(rider => @is_racing(rider))
    .max_by(rider => (@bike(rider).spot().along, last_leader == rider))
}

// Whether everyone has made up their mind about everyone else.
pub fn Race.are_opinions_settled(self) -> Bool {
  claim result == not (@leader() is some(leader) and 1600.0 - @bike(leader).along >= 310.0)

  leader = @leader() else return true
  not (@meters_to_go(leader) >= finale_meters)
}
