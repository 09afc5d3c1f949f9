import ./fixtures { ledger_of, race_with }
import ./ledger { Carried }
import ./player { Input }
import ./players { ridden_by }
import ./ride { Ride }
import ./riding { sitting_up_from }
import ./road { Seed }

fn said_after(turns: List<(Rider, Int)>) -> Text {
  said = remark(race_with([(0.0, 0.0); 5], ledger_of(turns))) else return ""
  "{said.speaker.label}: {said.words}"
}

test said_after {
  []                                         => ""
  [(:anouk, 400), (:bram, 10)]               => ""
  [(:anouk, 400), (:you, 10)]                => "Anouk: Your turn!"
  [(:anouk, 400), (:you, 200)]               => ""
  [(:anouk, 800), (:you, 10)]                => "Anouk: About time!"
  [(:you, 400), (:bram, 10)]                 => "Bram: Good turn!"
  [(:you, 100), (:bram, 10)]                 => ""
  [(:anouk, 401), (:you, 100), (:bram, 10)]  => "Bram: Is that all?"
  [(:anouk, 400), (:you, 100), (:bram, 1)]   => ""
  [(:anouk, 400), (:you, 100), (:bram, 150)] => ""
  [(:anouk, 600), (:bram, 100), (:anouk, 10)] => "Anouk: You owe us a turn."
  [(:anouk, 800), (:bram, 100), (:anouk, 10)] => "Anouk: No more free rides!"
}

test "a remark doesn't hang over a rider who has gone over the line" {
  race = ridden_by(:fair, 115).race
  expect race.ticks > race.ledger.ticks and remark(race) is none
}

test "a remark that began before opinions settled runs its three seconds" {
  var ledger = ledger_of([(:anouk, 400), (:you, 1)])
  for _ in 0..149 { ledger.credit(:you, false) }
  expect remark(race_with([(1320.0, 0.0); 5], ledger))?.words == "Your turn!"
}

test "a remark goes by the carried ticks too" {
  ledger = ledger_of([(:bram, 100), (:anouk, 10)], carried: [0, 800, 0, 0, 0])
  expect remark(race_with([(0.0, 0.0); 5], ledger))?.words == "No more free rides!"
}

fn said_after_short_turn(carried: Carried) -> Text {
  ledger = ledger_of([(:you, 100), (:bram, 10)], carried: carried)
  "{remark(race_with([(0.0, 0.0); 5], ledger))?.words else ""}"
}

test said_after_short_turn {
  [0, 401, 0, 0, 0]     => "Is that all?"
  [100, 400, 0, 400, 0] => ""
  [99, 400, 0, 400, 0]  => "Is that all?"
}

// Each remark that begins between these seconds, and each change of lead that passes in silence.
fn heard(seed: Seed, from: Int, to: Int, keys: fn(Ride) -> Input) -> List<Text> {
  var ride = Ride(seed), lines = List<Text>(), showing: Remark? = none
  while ride.race.ticks < to * 50 {
    ride.tick(keys(ride))
    (said, turn) = (remark(ride.race), ride.race.ledger.turns.last() else panic("somebody led"))
    is_news = turn.ticks == 1 or (said is not none and said != showing)
    if is_news and ride.race.ticks >= from * 50 {
      words = said.map(it => "{it.speaker.label}: {it.words}") else "{turn.rider.label} leads"
      lines.push("{ride.race.seconds().to_fixed(1)} {words}")
    }

    showing = said
  }

  lines
}

test "on road 58, nobody says \"Is that all?\" to a player who has led for 50 seconds" {
  expect heard(58, 77, 85, _ => Input { steer: -1.0 })
    == ["78.0 Anouk: Good turn!", "78.9 Anouk: Your turn!", "81.6 Chiara leads"]
}

test "nor on road 93 with Up held, or on road 24 with Space held" {
  expect heard(93, 48, 49, _ => Input { pedaling: :pushing }) == ["48.2 Chiara leads"]
  expect heard(24, 31, 33, _ => Input { pedaling: :sprinting }) == ["32.0 Chiara leads"]
}

test "on road 42, Dawit still says it of a short first turn, and praises a longer one" {
  expect heard(42, 21, 25, now => sitting_up_from(19, now)) == ["21.7 Dawit: Is that all?"]
  expect heard(42, 25, 30, now => sitting_up_from(25, now)) == ["26.8 Dawit: Good turn!"]
}
