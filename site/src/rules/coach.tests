import ./fairness { opinion }
import ./ledger { ledger_of }
import ./players { Player }
import ./race { race_with }
import ./ride { ride_of }
import ./road { Seed }

// What someone presses who knows nothing but the coach's last line.
fn obeying(said: Advice, race: Race) -> Input {
  upwind = -race.wind(:you).cross.sign()
  match said {
    :move_left => Input { steer: -1.0 }
    :move_right => Input { steer: 1.0 }
    :close_up | :chase => Input { pedaling: :pushing }
    :swing_off => Input { steer: upwind, pedaling: :easing }
    :drop_back => Input { pedaling: :easing }
    :make_amends => Input { steer: upwind, pedaling: :pushing }
    :sprint => Input { pedaling: :sprinting }
    :sheltered | :no_room | :lead_on | :alone | :get_ready | :keep_going => Input {}
  }
}

fn coached_race(seed: Seed) -> Race {
  var ride = Ride(seed), input = Input {}
  while ride.race.is_racing(:you) {
    if ride.race.ticks % 10 == 0 { input = obeying(advice(ride, input), ride.race) }
    ride.tick(input)
  }

  ride.race
}

test "someone who only does as the coach says takes a fair share, and finishes" {
  race = coached_race(each(1..=30))
  expect race.fate(:you) is :finished(_)
  expect 15.0 < seconds_of(race.ledger.ticks_led(:you)) < 45.0
}

// On each of these, a companion leads for most of the sprint.
test "someone who does as the coach says isn't blamed for another rider's sprint" {
  race = coached_race(each(1, 2, 13, 42))
  expect standing(race.ledger, companions, :you) == :content
}

// The player has led for 7 seconds, and the others are in a line that begins `gap` meters back.
fn after_a_turn(to_go: F64, gap: F64, pack_along: F64 = -100.0) -> Ride {
  along = 1600.0 - to_go
  places = [(along, 0.0)] + List.filled_by(4, i => (along - gap - 2.1 * F64(i), 0.0))
  ride_of(race_with(places, ledger_of([(:you, 350)]), pack_along: pack_along))
}

test "a player who leads with 110 m to go isn't told to move aside and ease off" {
  expect advice(after_a_turn(500.0, 2.1), Input {}) == :swing_off
  expect advice(after_a_turn(110.0, 2.1), Input {}) == :keep_going
}

test "nor is one whose companions have all been caught" {
  var ride = after_a_turn(500.0, 5.0, pack_along: 1096.0)
  ride.tick(Input {})
  expect ride.race.is_racing(:you) and companions.all(rider => not ride.race.is_racing(rider))
  expect advice(ride, Input {}) == :alone
}

test "a player who's far from everyone isn't told to follow a wheel and wait" {
  expect advice(after_a_turn(280.0, 2.1), Input {}) == :get_ready
  expect advice(after_a_turn(280.0, 30.0), Input {}) == :keep_going
  expect advice(after_a_turn(280.0, -30.0), Input {}) == :chase
}

test "a player who's last, after the others have finished, isn't told that they're in front" {
  var ride = Ride(85), player = Player(:martyr)
  while companions.any(rider => ride.race.is_racing(rider)) { ride.tick(player.input(ride)) }
  expect ride.race.is_racing(:you) and ride.race.meters_to_go(:you) > 100.0
  expect advice(ride, Input {}) == :keep_going
}

// Anouk is fed up with the player, who is 5 m behind her.
fn advice_to_shirker(anouk_to_go: F64) -> Advice {
  along = 1600.0 - anouk_to_go
  places = [(along - 5.0, 3.0), (along, 0.0), (1200.0, 0.0), (1190.0, 0.0), (1180.0, 0.0)]
  advice(ride_of(race_with(places, ledger_of([(:anouk, 900)]))), Input {})
}

test "a shirker isn't told to make amends once the leader is inside 310 m" {
  expect advice_to_shirker(310.0) == :make_amends
  expect advice_to_shirker(309.0) == :move_left
}

fn faces(race: Race) -> List<Opinion> { companions.map(judge => opinion(race.ledger, judge, :you)) }

// The player carries nothing, Anouk 33 seconds, Bram 25, Chiara 32 and Dawit 30.
test "a player who carries a debt is kept in front until it's paid" {
  var ride = Ride(each(1..=10), carried: [0, 1650, 1250, 1600, 1500]), said = List<Advice>()
  expect faces(ride.race) == [:fed_up, :fed_up, :fed_up, :fed_up]
  while ride.race.ticks < 1175 {
    said.push(advice(ride, Input {}))
    ride.tick(Input {})
    if ride.race.ticks == 1000 {
      expect faces(ride.race) == [:wary, :content, :wary, :content]
      expect said.all(it => it == :lead_on)
    }
  }

  expect faces(ride.race) == [:content, :content, :content, :content] and said.has(:swing_off)
  expect ride.race.ledger.ticks_led(:you) == 1175
}
