import ./ledger { ledger_of }
import ./race { abreast, race_with, ride_out }

test clock_text {
  125_049 => "2:05.04"
  59_999  => "0:59.99"
}

test gap_text {
  1      => "0.01"
  1050   => "1.05"
  12_001 => "12.01"
}

test "the winner gets a time, the others a gap, and the caught a distance" {
  var race = abreast([1580.0, 1590.0, 1400.0, 1580.0, 1575.0], pack_along: 1399.9)
  ride_out(edit race, [10.0, 10.0, 5.0, 10.0, 10.0])
  expect Rider.all.map(rider => outcome(race, rider))
    == ["+1.00 s", "0:01.00", "Caught at 1,400 m", "+1.00 s", "+1.50 s"]
  expect headline(race) == "2nd place"
}

test "the first over the line wins" {
  var race = abreast([1595.0, 1590.0, 1590.0, 1590.0, 1590.0])
  ride_out(edit race, [10.0; 5])
  expect headline(race) == "You win!"
}

fn verdict_on(ticks: Int) -> Text {
  verdict(race_with([(0.0, 0.0); 5], ledger_of([(:you, ticks), (:bram, 100 - ticks)])))
}

test verdict_on {
  0  => "You never took a turn. Bram did the most."
  11 => "You were a passenger. Bram did the most."
  12 => "You did a little less than your share. Bram did the most."
  20 => "You did your share. Bram did the most."
  60 => "You did more than your share. Nobody did more."
}
