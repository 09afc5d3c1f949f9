import ./ledger { ledger_of }
import ./players { ridden_by }
import ./race { race_with }

fn said_after(turns: List<(Rider, Int)>) -> Text {
  said = remark(race_with([(0.0, 0.0); 5], ledger_of(turns))) else return ""
  "{said.speaker.label}: {said.words}"
}

test said_after {
  []                           => ""
  [(:anouk, 400), (:bram, 10)] => ""
  [(:anouk, 400), (:you, 10)]  => "Anouk: Your turn!"
  [(:anouk, 400), (:you, 200)] => ""
  [(:anouk, 800), (:you, 10)]  => "Anouk: About time!"
  [(:you, 400), (:bram, 10)]   => "Bram: Good turn!"
  [(:you, 100), (:bram, 10)]   => "Bram: Is that all?"
  [(:anouk, 600), (:bram, 100), (:anouk, 10)] => "Anouk: You owe us a turn."
  [(:anouk, 800), (:bram, 100), (:anouk, 10)] => "Anouk: No more free rides!"
}

test "a remark doesn't hang over a rider who has gone over the line" {
  race = ridden_by(:fair, 115).race
  expect race.ticks > race.ledger.ticks and remark(race) is none
}

test "a remark that began before opinions settled runs its three seconds" {
  var ledger = ledger_of([(:anouk, 400), (:you, 1)])
  for _ in 0..149 { ledger.credit(:you, false) }
  expect remark(race_with([(1320.0, 0.0); 5], ledger))?.words == "Your turn!"
}

test "a remark goes by the carried ticks too" {
  ledger = ledger_of([(:bram, 100), (:anouk, 10)], carried: [0, 800, 0, 0, 0])
  expect remark(race_with([(0.0, 0.0); 5], ledger))?.words == "No more free rides!"
}
