import ./fixtures { ledger_of }

test "ticks in a row make one turn, and a rider's turns add up" {
  ledger = ledger_of([(:bram, 3), (:you, 2), (:you, 2), (:bram, 4)])
  expect ledger.turns.map(turn => (turn.rider, turn.ticks)) == [(:bram, 3), (:you, 4), (:bram, 4)]
  expect ledger.ticks_led(:bram) == 7 and ledger.ticks_led(:anouk) == 0
  expect ledger.ticks == 11
}

test "the turns spell out who led on each tick" (leaders: List<Rider>) {
  ledger = ledger_of(leaders.map(rider => (rider, 1)))
  expect ledger.turns.flat_map(turn => List.filled(turn.ticks, turn.rider)) == leaders
}

test "carried ticks are remembered and shown, but aren't credited again" {
  var ledger = ledger_of([(:bram, 3)], carried: [10, 20, 30, 40, 50])
  ledger.credit(:bram, false)
  expect (ledger.ticks, ledger.ticks_led(:bram), ledger.ticks_judged(:bram)) == (4, 4, 3)
  expect (ledger.ticks_remembered(:bram), ledger.ticks_led_or_carried(:bram)) == (33, 34)
  expect (ledger.ticks_led(:dawit), ledger.ticks_led_or_carried(:dawit)) == (0, 50)
}
