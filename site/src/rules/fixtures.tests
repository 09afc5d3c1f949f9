// Ledgers, races and tours that are made to order, without being ridden, and ways to look at them.
import ./bike { Bike }
import ./fairness { Opinion, opinion }
import ./fate { Fate }
import ./ledger { Carried, Ledger, nothing_carried }
import ./pack { Pack }
import ./race { Race, race_from_parts }
import ./ride { Ride, ride_from_parts }
import ./riders { Rider, companions, rider_count }
import ./road { Road, Seed }
import ./tactics { Role }
import ./tour { Tour }

// A ledger of these turns, each of which lasts the given number of ticks, and is judged in full.
pub fn ledger_of(turns: [(Rider, Int)], carried: Carried = nothing_carried) -> Ledger {
  var ledger = Ledger(carried: carried)
  for (rider, ticks) in turns {
    for _ in 0..ticks { ledger.credit(rider, true) }
  }

  ledger
}

// A race that has got this far, with the riders at these places in the order of `Rider.all`.
pub fn race_with(places: [(F64, F64)], take ledger: Ledger, pack_along: F64 = -100.0) -> Race {
  race_from_parts(
    Frozen.of(Road(1)),
    places.map(((along, across)) => Bike { along, across, speed: 10.0 }),
    List.filled(rider_count, Fate.racing),
    Pack { along: pack_along, speed: 12.0 },
    ledger,
  )
}

// Five abreast, at these distances along the road.
pub fn abreast(alongs: [F64], pack_along: F64 = -100.0) -> Race {
  places = List.filled_by(rider_count, i => (alongs[i], F64(i) - 2.0))
  race_with(places, Ledger(), pack_along: pack_along)
}

// Road 97, with these bikes. Those that are past the line have finished.
pub fn finale_with(take bikes: List<Bike>) -> Race {
  start = Race(97)
  fates: List<Fate> = bikes.map(bike => if bike.along >= 1600.0 { :finished(0) } else { :racing })
  race_from_parts(start.road, bikes, fates, start.pack, start.ledger)
}

// `race` as it ended, with these fates and this ledger.
pub fn ended(race: Race, take fates: List<Fate>, take ledger: Ledger) -> Race {
  race_from_parts(race.road, race.bikes, fates, race.pack, ledger)
}

// `race`, with every rider just following.
pub fn ride_of(take race: Race) -> Ride {
  ride_from_parts(race, List.filled(rider_count, Role.following))
}

const bunch_finish: List<Fate> = [
  :finished(1), :finished(2), :finished(3), :finished(4), :finished(5),
]

// The tour after a stage with these turns, of which `sprint` came once opinions had settled.
pub fn after_stage(
  tour: Tour,
  fates: List<Fate> = bunch_finish,
  turns: List<(Rider, Int)> = [],
  sprint: List<(Rider, Int)> = [],
) -> Tour {
  var ledger = ledger_of(turns, carried: tour.carried())
  for (rider, ticks) in sprint {
    for _ in 0..ticks { ledger.credit(rider, false) }
  }

  tour.after(ended(tour.next_ride().race, fates, ledger))
}

// Anouk leads for 30.5 seconds, Chiara 26, Dawit 22, the player and Bram 20, and Dawit's sprint 24.
pub fn after_dawits_sprint(first_road: Seed) -> Tour {
  after_stage(
    Tour("a", first_road),
    turns: [(:anouk, 1525), (:chiara, 1300), (:you, 1000), (:bram, 1000), (:dawit, 1100)],
    sprint: [(:dawit, 1200)],
  )
}

// Each list has riders who cross the line together. Anyone who's in none of them is caught.
pub fn fates_of(groups: List<List<Rider>>) -> List<Fate> {
  Rider.all.map(rider => match groups.find_where(group => group.has(rider)) {
    some(index) => Fate.finished(index)
    none => Fate.caught(100 * Int(rider), 0)
  })
}

pub fn tour_of(stages: List<List<Fate>>) -> Tour {
  var tour = Tour("a", 42)
  for fates in stages { tour = after_stage(tour, fates: fates) }
  tour
}

// After these, three riders have 20 points and two have 6.
pub fn close_stages() -> List<List<Fate>> {
  [
    fates_of([[:you], [:dawit], [:chiara], [:bram], [:anouk]]),
    fates_of([[:dawit, :chiara], [:anouk], [:bram]]),
    fates_of([[:you], [:chiara], [:dawit], [:bram], [:anouk]]),
  ]
}

// The riders, from the front to the back.
pub fn front_to_back(race: Race) -> List<Rider> {
  Rider.all.sorted_by(rider => -race.bike(rider).along)
}

// What each companion thinks of the player.
pub fn faces(race: Race) -> List<Opinion> {
  companions.map(judge => opinion(race.ledger, judge, :you))
}
