import ./coach { advice }
import ./fixtures { after_dawits_sprint, after_stage, faces, front_to_back }
import ./player { Input }
import ./players { Player, Style, ridden_by, ridden_on }
import ./riders { companions }
import ./riding { is_player_done, ridden_until, sitting_up }

test "a tour from road 99998 is ridden on 99998, 99999 and 1" {
  var tour = Tour("a", 99_998), roads = List<Int>()
  while not tour.is_over() {
    roads.push(tour.next_ride().race.road.seed)
    tour = after_stage(tour)
  }

  expect roads == [99_998, 99_999, 1]
}

test "with the same keys, stage 1 is the same race as a single one" {
  style = each(Style.fair, Style.shirker)
  expect ridden_on(Tour("a", 99_998).next_ride(), style) == ridden_by(style, 99_998)
}

test "the turns are carried into stage 2, and the sprint isn't" {
  var ride = after_dawits_sprint(42).next_ride()
  expect front_to_back(ride.race) == [:you, :bram, :dawit, :chiara, :anouk]
  expect ride.race.ledger.ticks_led_or_carried(:dawit) == 1100 and ride.race.ledger.ticks == 0
  expect advice(ride, Input {}) == :lead_on
  for _ in 0..=24 {
    expect faces(ride.race) == [:wary, :content, :content, :content]
    ride.tick(Input {})
  }

  expect ride.race.ledger.ticks_led(:you) == 25
  expect faces(ride.race) == [:content, :content, :content, :content]
}

test "the tour's chart has each tick once, sprints included" {
  var tour = after_dawits_sprint(42)
  tour = after_stage(tour, turns: [(:dawit, 1000)])
  expect tour.carried() == [1000, 1525, 1000, 1300, 2100]
  tour = after_stage(tour, turns: [(:dawit, 400)], sprint: [(:dawit, 600)])
  expect tour.ledger().ticks_led(:dawit) == 86 * 50 and tour.ledger().ticks == 9125
}

test "a caught player carries what's ridden unseen, and starts again with full legs" {
  tour = Tour("a", 7)
  ride = ridden_until(tour.next_ride(), is_player_done, sitting_up)
  race = ride.played_out()
  next = tour.after(race).next_ride().race
  expect race.fate(:you) is :caught(_, _) and next.bikes.all(bike => bike.legs == 1.0)
  for rider in companions {
    expect next.ledger.ticks_carried(rider) > ride.race.ledger.ticks_led(rider)
  }
}

test "a player who takes fair turns begins every stage with four happy faces, and nobody is caught" {
  set_time_limit(2m)
  var tour = Tour("a", each(1..=100))
  while not tour.is_over() {
    start = tour.next_ride()
    expect faces(start.race) == [:content, :content, :content, :content]
    race = ridden_on(start, :fair).race
    expect race.fates.all(fate => fate is :finished(_))
    tour = tour.after(race)
  }
}

// This counts the ticks as they go by, and never looks at a ledger's turns.
test "however a tour is ridden, what's carried and charted is a plain count of who led" (
  first_road: Seed,
  styles: [Style; 3],
) {
  set_time_limit(2m)
  var tour = Tour("a", first_road), led = [0; 5], judged = [0; 5]
  for style in styles {
    var ride = tour.next_ride(), player = Player(style)
    expect ride.race.ledger.carried == judged.map(it => it)
    while not ride.race.is_over() {
      if ride.race.leader() is some(leader) {
        led[Int(leader)] += 1
        if ride.race.bike(leader).along <= 1290.0 { judged[Int(leader)] += 1 }
      }

      ride.tick(player.input(ride))
      expect ride.race.seconds() < 240.0
    }

    tour = tour.after(ride.race)
  }

  for rider in Rider.all { expect tour.ledger().ticks_led(rider) == led[Int(rider)] }
}
