import ./banter { remark }
import ./bike { Controls }
import ./fixtures { ledger_of, race_with }
import ./help { shirkers }
import ./race { Race }
import ./riders { companions }

fn anouk_after_leading(ticks: Int) -> Opinion {
  opinion(ledger_of([(:you, 100), (:anouk, 100 + ticks)]), :anouk, :you)
}

test anouk_after_leading {
  -50 => :content
  500 => :content
  501 => :wary
  700 => :wary
  701 => :fed_up
}

test "each companion judges by their own work and their own patience" {
  ledger = ledger_of([(:anouk, 750), (:bram, 750), (:chiara, 400)])
  expect companions.map(judge => opinion(ledger, judge, :you))
    == [:fed_up, :wary, :content, :content]
  expect worst_opinion(ledger, companions, :you) == :fed_up
  expect worst_opinion(ledger, [:bram, :chiara], :you) == :wary
  expect worst_opinion(ledger, companions, :chiara) == :content
  expect worst_opinion(ledger, [], :you) == :content
}

test "a turn at the front wins a companion back" {
  expect opinion(ledger_of([(:anouk, 800), (:you, 300)]), :anouk, :you) == :content
}

test "a tick sways an opinion the same, whether it was carried or led in this stage" (
  earlier: [u8; 5],
  now: [u8; 5],
  judge: Rider,
  rider: Rider,
) {
  (before, after) = (earlier.map(it => Int(it) * 4), now.map(it => Int(it) * 4))
  stage = ledger_of(Rider.all.map(it => (it, after[Int(it)])), carried: before)
  single = ledger_of(Rider.all.map(it => (it, before[Int(it)] + after[Int(it)])))
  expect opinion(stage, judge, rider) == opinion(single, judge, rider)
}

// Anouk has led for `owed` ticks more than the player. They're at these distances from the line,
// and the others are behind them.
fn near_the_end(owed: Int, anouk_to_go: F64, player_to_go: F64) -> Race {
  places = [
    (1600.0 - player_to_go, -2.0),
    (1600.0 - anouk_to_go, -1.0),
    (1280.0, 0.0),
    (1280.0, 1.0),
    (1280.0, 2.0),
  ]
  race_with(places, ledger_of([(:you, 100), (:anouk, 100 + owed)]))
}

const rolling = [Controls { steer: 0.0, speed: 10.0 }; 5]

fn extra_ticks(race: Race) -> Int { race.ledger.ticks_led(:anouk) - race.ledger.ticks_led(:you) }

test "a companion who leads the sprint is credited with it, and blames nobody for it" {
  var race = near_the_end(400, 309.9, 313.0)
  for _ in 0..600 {
    race.advance(rolling)
    expect opinion(race.ledger, :anouk, :you) == :content and not shirkers(race, :anouk).has(:you)
  }

  expect extra_ticks(race) == 1000
}

test "amends in the last 310 m are credited, but come too late for a pardon or a remark" {
  var race = near_the_end(900, 309.9, 307.0)
  for _ in 0..500 {
    race.advance(rolling)
    expect opinion(race.ledger, :anouk, :you) == :fed_up and remark(race) is none
  }

  expect extra_ticks(race) == 400
}

test "the last tick to sway an opinion begins with exactly 310 m to go" {
  (to_go, thinks) = each((310.0, Opinion.wary), (309.99, Opinion.content))
  var race = near_the_end(500, to_go, 313.0)
  race.advance(rolling)
  expect opinion(race.ledger, :anouk, :you) == thinks and extra_ticks(race) == 501
}
