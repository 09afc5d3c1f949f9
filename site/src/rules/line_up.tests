import ./fixtures { front_to_back }
import ./race { Race }
import ./road { Seed }

test "whoever carries least starts in front, and equals keep the usual order" {
  expect front_to_back(Race(7, carried: [9, 9, 9, 9, 9])) == [:anouk, :chiara, :you, :dawit, :bram]
  expect front_to_back(Race(7, carried: [5, 4, 3, 2, 1])) == [:dawit, :chiara, :bram, :anouk, :you]
  expect front_to_back(Race(7, carried: [1, 2, 1, 2, 1])) == [:you, :dawit, :bram, :anouk, :chiara]
}

test "whatever is carried, the same five bikes start" (seed: Seed, ticks: [u8; 5]) {
  (stage, single) = (Race(seed, carried: ticks.map(it => Int(it))), Race(seed))
  expect front_to_back(stage).map(it => stage.bike(it))
    == front_to_back(single).map(it => single.bike(it))
}
