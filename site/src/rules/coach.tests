import ./road { Seed }

// What someone presses who knows nothing but the coach's last line.
fn obeying(said: Advice, race: Race) -> Input {
  upwind = -race.wind(:you).cross.sign()
  match said {
    :move_left => Input { steer: -1.0 }
    :move_right => Input { steer: 1.0 }
    :close_up | :chase => Input { pedaling: :pushing }
    :swing_off => Input { steer: upwind, pedaling: :easing }
    :drop_back => Input { pedaling: :easing }
    :make_amends => Input { steer: upwind, pedaling: :pushing }
    :sprint => Input { pedaling: :sprinting }
    :sheltered | :no_room | :lead_on | :alone | :get_ready => Input {}
  }
}

fn coached_race(seed: Seed) -> Race {
  var ride = Ride(seed), input = Input {}
  while ride.race.is_racing(:you) {
    if ride.race.ticks % 10 == 0 { input = obeying(advice(ride, input), ride.race) }
    ride.tick(input)
  }

  ride.race
}

test "someone who only does as the coach says takes a fair share, and finishes" {
  race = coached_race(each(1..=30))
  expect race.fate(:you) is :finished(_)
  expect 15.0 < seconds_of(race.ledger.ticks_led(:you)) < 45.0
}
