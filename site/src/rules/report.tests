import ./fate { Fate }
import ./fixtures { abreast, ended, ledger_of, race_with }
import ./player { Pedaling }
import ./results { percent_led }
import ./ride { Ride }
import ./riders { seconds_of }
import ./riding { results_of, ride_out, sitting_up_from }

test clock_text {
  125_049 => "2:05.04"
  59_999  => "0:59.99"
}

test gap_text {
  1      => "0.01"
  1050   => "1.05"
  12_001 => "12.01"
}

test "the winner gets a time, the others a gap, and the caught a distance" {
  var race = abreast([1580.0, 1590.0, 1400.0, 1580.0, 1575.0], pack_along: 1399.9)
  ride_out(edit race, [10.0, 10.0, 5.0, 10.0, 10.0])
  expect Rider.all.map(rider => outcome(race, rider))
    == ["+1.00 s", "0:01.00", "Caught at 1,400 m", "+1.00 s", "+1.50 s"]
  expect headline(race) == "2nd place"
}

test "the first over the line wins" {
  var race = abreast([1595.0, 1590.0, 1590.0, 1590.0, 1590.0])
  ride_out(edit race, [10.0; 5])
  expect headline(race) == "You win!"
}

fn verdict_on(ticks: Int) -> Text {
  verdict(race_with([(0.0, 0.0); 5], ledger_of([(:you, ticks), (:bram, 100 - ticks)])))
}

test verdict_on {
  0  => "You never took a turn. Bram did the most."
  11 => "You were a passenger. Bram did the most."
  12 => "You did a little less than your share. Bram did the most."
  20 => "You did your share. Bram did the most."
  60 => "You did more than your share. Nobody did more."
}

// The player leads for so many of the first 1,000 ticks, and is then caught. Bram rides on.
fn verdict_when_caught(ticks: Int) -> Text {
  ledger = ledger_of([(:you, ticks), (:bram, 3000 - ticks)], carried: [9000, 0, 0, 0, 0])
  fates: List<Fate> = [:caught(300, 1000), :racing, :finished(60_000), :racing, :racing]
  verdict(ended(Race(1), fates, ledger))
}

test verdict_when_caught {
  0   => "You never took a turn. Bram did the most."
  1   => "Until then, you were a passenger. Bram did the most."
  114 => "Until then, you were a passenger. Bram did the most."
  115 => "Until then, you did a little less than your share. Bram did the most."
  164 => "Until then, you did a little less than your share. Bram did the most."
  165 => "Until then, you did your share. Bram did the most."
  244 => "Until then, you did your share. Bram did the most."
  245 => "Until then, you did more than your share. Bram did the most."
}

// The player holds `first` for so many seconds, and then Down until they're caught.
fn caught_on_road_42(first: Pedaling, seconds: Int) -> Race {
  results_of(Ride(42), now => sitting_up_from(seconds, now, before: first))
}

fn results_on_road_42(first: Pedaling, seconds: Int) -> Text {
  race = caught_on_road_42(first, seconds)
  "{outcome(race, :you)}. {verdict(race)}"
}

test results_on_road_42 {
  :steady, 32  => "Caught at 858 m. Until then, you did your share. Anouk did the most."
  :pushing, 15 => "Caught at 772 m. Until then, you did a little less than your share. Chiara did the most."
  :pushing, 10 => "Caught at 678 m. Until then, you were a passenger. Chiara did the most."
  :steady, 999 => "Caught at 1,458 m. Until then, you did more than your share. Nobody did more."
  :steady, 0   => "Caught at 552 m. You never took a turn. Chiara did the most."
}

test "the chart of a caught player still covers the whole race" {
  race = caught_on_road_42(:steady, 32)
  ledger = race.ledger
  expect race.fate(:you) is :caught(858, ticks) and seconds_of(ticks).to_fixed(1) == "81.7"
  expect ledger.ticks_led(:you) / 5 == 154 and percent_led(ledger, :you) == 11
}
