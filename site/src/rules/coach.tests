import ./fixtures { faces, ledger_of, race_with, ride_of }
import ./player { Pedaling }
import ./players { Player }
import ./riding { ridden_for }
import ./road { Seed }

// What someone presses who knows nothing but the coach's last line.
fn obeying(said: Advice, race: Race) -> Input {
  upwind = -race.wind(:you).cross.sign()
  match said {
    :move_left => Input { steer: -1.0 }
    :move_right => Input { steer: 1.0 }
    :close_up | :chase => Input { pedaling: :pushing }
    :swing_off => Input { steer: upwind, pedaling: :easing }
    :drop_back => Input { pedaling: :easing }
    :make_amends => Input { steer: upwind, pedaling: :pushing }
    :sprint => Input { pedaling: :sprinting }
    :sheltered | :hold_wheel | :no_room | :lead_on | :alone | :get_ready | :keep_going => Input {}
  }
}

// What the coach said, and how many ticks it then was since the player had led, if they had.
data Line { tick: Int, said: Advice, since_leading: Int? }

data CoachedRace { lines: List<Line>, race: Race }

// The coach is asked every 20 ticks, as on the page, and `keys` is given its last line.
fn coached(seed: Seed, keys: fn(Advice, Race) -> Input) -> CoachedRace {
  var ride = Ride(seed), said = advice(ride, Input {}), lines = List<Line>(), last_led: Int? = none
  while ride.race.is_racing(:you) {
    input = keys(said, ride.race)
    if ride.race.leader() == Rider.you { last_led = ride.race.ticks + 1 }
    ride.tick(input)
    tick = ride.race.ticks
    if tick % 20 == 0 {
      said = advice(ride, input)
      lines.push(Line { tick, said, since_leading: last_led.map(it => tick - it) })
    }
  }

  CoachedRace { lines, race: ride.race }
}

test "someone who only does as the coach says takes a fair share, and finishes" {
  race = coached(each(1..=30), obeying).race
  expect race.fate(:you) is :finished(_)
  expect 15.0 < seconds_of(race.ledger.ticks_led(:you)) < 45.0
}

// On each of these, a companion leads for most of the sprint.
test "someone who does as the coach says isn't blamed for another rider's sprint" {
  race = coached(each(1, 2, 13, 42), obeying).race
  expect worst_opinion(race.ledger, companions, :you) == :content
}

// The player has led for 7 seconds, and the others are in a line that begins `gap` meters back.
fn after_a_turn(to_go: F64, gap: F64, pack_along: F64 = -100.0) -> Ride {
  along = 1600.0 - to_go
  places = [(along, 0.0)] + List.filled_by(4, i => (along - gap - 2.1 * F64(i), 0.0))
  ride_of(race_with(places, ledger_of([(:you, 350)]), pack_along: pack_along))
}

test "a player who leads with 110 m to go isn't told to move aside and ease off" {
  expect advice(after_a_turn(500.0, 2.1), Input {}) == :swing_off
  expect advice(after_a_turn(110.0, 2.1), Input {}) == :keep_going
}

test "nor is one whose companions have all been caught" {
  var ride = after_a_turn(500.0, 5.0, pack_along: 1096.0)
  ride.tick(Input {})
  expect ride.race.is_racing(:you) and companions.all(rider => not ride.race.is_racing(rider))
  expect advice(ride, Input {}) == :alone
}

test "a player who's far from everyone isn't told to follow a wheel and wait" {
  expect advice(after_a_turn(280.0, 2.1), Input {}) == :get_ready
  expect advice(after_a_turn(280.0, 30.0), Input {}) == :keep_going
  expect advice(after_a_turn(280.0, -30.0), Input {}) == :chase
}

test "a player who's last, after the others have finished, isn't told that they're in front" {
  var player = Player(:martyr)
  ride = player.ride(Ride(85), now => companions.all(rider => not now.race.is_racing(rider)))
  expect ride.race.is_racing(:you) and ride.race.meters_to_go(:you) > 100.0
  expect advice(ride, Input {}) == :keep_going
}

// Anouk is fed up with the player, who is 5 m behind her.
fn advice_to_shirker(anouk_to_go: F64) -> Advice {
  along = 1600.0 - anouk_to_go
  places = [(along - 5.0, 3.0), (along, 0.0), (1200.0, 0.0), (1190.0, 0.0), (1180.0, 0.0)]
  advice(ride_of(race_with(places, ledger_of([(:anouk, 900)]))), Input {})
}

test "a shirker isn't told to make amends once the leader is inside 310 m" {
  expect advice_to_shirker(310.0) == :make_amends
  expect advice_to_shirker(309.0) == :move_left
}

// The player carries nothing, Anouk 33 seconds, Bram 25, Chiara 32 and Dawit 30.
test "a player who carries a debt is kept in front until it's paid" {
  var ride = Ride(each(1..=10), carried: [0, 1650, 1250, 1600, 1500]), said = List<Advice>()
  expect faces(ride.race) == [:fed_up, :fed_up, :fed_up, :fed_up]
  while ride.race.ticks < 1175 {
    said.push(advice(ride, Input {}))
    ride.tick(Input {})
    if ride.race.ticks == 1000 {
      expect faces(ride.race) == [:wary, :content, :wary, :content]
      expect said.all(it => it == :lead_on)
    }
  }

  expect faces(ride.race) == [:content, :content, :content, :content] and said.has(:swing_off)
  expect ride.race.ledger.ticks_led(:you) == 1175
}

test "on road 934, a player who's second in line is told to hold the wheel, and takes their turn" {
  CoachedRace { lines, race } = coached(934, (said, now) => {
    expect worst_opinion(now.ledger, companions, :you) != :fed_up
    obeying(said, now)
  })

  expect lines.filter(line => line.tick == 740).map(line => line.said.words)
    == ["Hold that wheel. You're close enough."]
  turns = race.ledger.turns
  expect turns[..3].map(turn => turn.rider) == [:anouk, :chiara, :you]
  expect turns[0].ticks + turns[1].ticks < 20 * 50

  calls = lines.map(line => line.said).filter(said => said is :swing_off | :drop_back)
  expect calls[..2] == [:swing_off, :drop_back]
}

test "an obedient player is only sent down the line within 10 seconds of leading" {
  lines = coached(each(16, 534, 934), obeying).lines
  orders = lines.filter(line => line.said == :drop_back)
  expect not orders.is_empty()
  expect orders.filter(line => not (line.since_leading is some(ticks) and ticks <= 500)) == []
}

// The player is up against Anouk's wheel, out of the shelter, and Bram is on theirs.
fn close_behind_anouk(turns: List<(Rider, Int)>, to_go: F64) -> Ride {
  along = 1600.0 - to_go
  places = [(along, 0.0), (along + 0.5, 0.0), (along - 2.1, 0.0), (600.0, 0.0), (590.0, 0.0)]
  ledger = ledger_of(turns, carried: [500; 5])
  across = place_behind(race_with(places, ledger), :anouk, :you).1
  ride_of(race_with([(along, across)] + places[1..], ledger))
}

fn advice_when_close(turns: List<(Rider, Int)>, pedaling: Pedaling, to_go: F64 = 900.0) -> Advice {
  advice(close_behind_anouk(turns, to_go), Input { pedaling })
}

test "the order to ease down the line lasts 10 seconds from leading, and carried time isn't that" {
  pedaling = each(Pedaling.steady, Pedaling.easing)
  expect advice_when_close([(:you, 300), (:bram, 200), (:anouk, 300)], pedaling) == :drop_back
  expect advice_when_close([(:you, 300), (:bram, 200), (:anouk, 301)], pedaling) == :hold_wheel
  expect advice_when_close([(:anouk, 100)], pedaling) == :hold_wheel
  expect advice_when_close([(:anouk, 100)], pedaling, to_go: 200.0) == :keep_going
}

test "the line that's showing changes on every 20th tick, and not in between" {
  (time, said) = each((380ms, Advice.alone), (400ms, Advice.sheltered), (420ms, Advice.alone))
  expect advice_after_tick(:alone, ridden_for(Ride(42), time), Input {}) == said
}

test "but an order to ease down the line goes on the very tick that its 10 seconds are up" {
  (anouk_ticks, said) = each((500, Advice.drop_back), (501, Advice.hold_wheel))
  ride = close_behind_anouk([(:you, 301), (:anouk, anouk_ticks)], 900.0)
  expect ride.race.ticks % 20 != 0 and advice_after_tick(:drop_back, ride, Input {}) == said
}
