// A tour is the record of its counted stages. All else about it is worked out from those.
import json { Json }
import ./ledger { Carried, Ledger, Turn, judged_in }
import ./race { Race }
import ./results { place_of }
import ./ride { Ride }
import ./riders { Rider, rider_count }
import ./road { Seed }

pub const stage_count = 3

// No race has this many ticks, since each takes every bike at least 7.9 cm. Saved text that claims
// more is damaged, and could overflow a sum.
const longest_turn = 50_000

pub type Place = Int where 1 <= it <= rider_count
pub data Placing { place: Place, has_finished: Bool }

// What's kept of a stage. `placings` are in the order of `Rider.all`.
pub data StageResult { placings: List<Placing>, turns: List<Turn> }
  where placings.size == rider_count and turns.all(turn => turn.ticks <= longest_turn)

pub fn StageResult.placing(self, rider: Rider) -> Placing { @placings[Int(rider)] }

// `id` tells apart two tours from one road, which the same keys would make just alike.
pub type Tour { id: Text, pub readonly first_road: Seed, pub readonly stages: List<StageResult> }
  claim @stages.size <= stage_count

pub Tour is Json { is_saved = true }

pub fn Tour.new(id: Str, first_road: Seed) -> Tour {
  claim result.first_road == first_road and result.stages.is_empty()

  Tour { id, first_road, stages: [] }
}

pub fn Tour.is_over(self) -> Bool { @stages.size == stage_count }

// The number of the stage that's to be ridden, from 1.
pub fn Tour.next_stage(self) -> Int { @stages.size + 1 }

pub fn Tour.next_road(self) -> Seed {
  spec counted_on = @first_road + @stages.size
  claim result == if counted_on <= 99_999 { counted_on } else { counted_on - 99_999 }

  (@first_road - 1 + @stages.size) % 99_999 + 1
}

// All the counted stages as one race, sprints included.
pub fn Tour.ledger(self) -> Ledger { Ledger.of_turns(@stages.flat_map(stage => stage.turns)) }

pub fn Tour.carried(self) -> Carried {
  // It's all the ticks that swayed opinions, in all the counted stages.
  claim every rider: Rider {
    result[Int(rider)] == judged_in(@stages.flat_map(stage => stage.turns), rider)
  }

  ledger = @ledger()
  Rider.all.map(rider => ledger.ticks_judged(rider))
}

// The next stage, on its start line.
pub fn Tour.next_ride(self) -> Ride {
  claim identical(result.race, Race(@next_road(), carried: @carried()))

  Ride(@next_road(), carried: @carried())
}

fn Tour.is_next_stage(self, race: Race) -> Bool {
  race.road.seed == @next_road() and race.ledger.carried == @carried()
}

// The tour once `race` has counted as its next stage.
pub fn Tour.after(self, race: Race) -> Tour {
  require not @is_over(), race.is_over(), @is_next_stage(race)

  // One stage is added, and those before it stand.
  claim result.id == @id and result.first_road == @first_road
  claim result.stages.size == @stages.size + 1 and result.stages[..@stages.size] == @stages
  claim every rider: Rider {
    placing = result.stages[@stages.size].placing(rider)
    placing.place == place_of(race, rider) and placing.has_finished == race.has_finished(rider)
  }

  // Each tick of the race is credited once more in the tour, and no carried tick is.
  claim every rider: Rider {
    result.ledger().ticks_led(rider) == @ledger().ticks_led(rider) + race.ledger.ticks_led(rider)
  }

  // The next stage begins with just what was remembered at the end of this one.
  claim every rider: Rider {
    result.carried()[Int(rider)] == race.ledger.ticks_remembered(rider)
  }

  placings = Rider.all.map(rider => Placing {
    place: place_of(race, rider),
    has_finished: race.has_finished(rider),
  })

  Tour { ..self, stages: @stages + [StageResult { placings, turns: race.ledger.turns }] }
}
