import ./fixtures { abreast, ledger_of }
import ./riding { ride_out }

test "finishers are placed by time, a dead heat is shared, and the caught come last" {
  var race = abreast([1580.0, 1590.0, 1500.0, 1580.0, 1510.0], pack_along: 1495.0)
  ride_out(edit race, [10.0, 10.0, 5.0, 10.0, 5.0])
  expect finishing_order(race) == [:anouk, :you, :chiara, :dawit, :bram]
  expect Rider.all.map(rider => place_of(race, rider)) == [2, 1, 5, 2, 4]
}

test "shares are rounded to the nearest percent" {
  ledger = ledger_of([(:you, 7), (:bram, 14)])
  expect Rider.all.map(rider => percent_led(ledger, rider)) == [33, 0, 67, 0, 0]
  expect percent_led(Ledger(), :you) == 0
}

test "each turn starts where the last one ended" {
  spells = timeline(ledger_of([(:bram, 3), (:you, 2), (:bram, 4)]))
  expect spells.map(spell => (spell.rider, spell.start, spell.ticks))
    == [(:bram, 0, 3), (:you, 3, 2), (:bram, 5, 4)]
}
