import ./ledger { ledger_of }
import ./players { ridden_by }
import ./race { race_with }

fn said_after(turns: List<(Rider, Int)>) -> Text {
  said = remark(race_with([(0.0, 0.0); 5], ledger_of(turns))) else return ""
  "{said.speaker.label}: {said.words}"
}

test said_after {
  []                           => ""
  [(:anouk, 400), (:bram, 10)] => ""
  [(:anouk, 400), (:you, 10)]  => "Anouk: Your turn!"
  [(:anouk, 400), (:you, 200)] => ""
  [(:anouk, 800), (:you, 10)]  => "Anouk: About time!"
  [(:you, 400), (:bram, 10)]   => "Bram: Good turn!"
  [(:you, 100), (:bram, 10)]   => "Bram: Is that all?"
  [(:anouk, 600), (:bram, 100), (:anouk, 10)] => "Anouk: You owe us a turn."
  [(:anouk, 800), (:bram, 100), (:anouk, 10)] => "Anouk: No more free rides!"
}

test "a remark doesn't hang over a rider who has gone over the line" {
  race = ridden_by(:fair, 115).race
  expect race.ticks > race.ledger.ticks and remark(race) is none
}
