import ./fixtures { after_dawits_sprint, close_stages, fates_of, tour_of }
import ./riders { companions }

fn table_of(tour: Tour) -> Text {
  standings_order(tour)
    .map(rider => "{place_in_tour(tour, rider)} {rider.label} {total_points(tour, rider)}")
    .join(", ")
}

test "a dead heat shares the higher points, and a caught rider gets none" {
  tour = tour_of(close_stages()[..2])
  expect table_of(tour) == "1 Dawit 16, 2 Chiara 14, 3 You 10, 4 Anouk 5, 5 Bram 4"
  expect stage_points(tour, :you) == [10, 0] and tour_headline(tour) == "Standings"
}

test "riders who are level on points go by the latest stage" {
  tour = tour_of(close_stages())
  expect table_of(tour) == "1 You 20, 2 Chiara 20, 3 Dawit 20, 4 Bram 6, 5 Anouk 6"
  expect tour_headline(tour) == "You win the tour!"
}

test "if they were level in that too, they go by the stage before" {
  tour = tour_of([
    fates_of([[:bram], [:you], [:anouk]]),
    fates_of([[:bram], [:anouk], [:you]]),
    fates_of([[:bram], [:you, :anouk]]),
  ])
  expect table_of(tour) == "1 Bram 30, 2 Anouk 16, 3 You 16, 4 Dawit 0, 5 Chiara 0"
  expect tour_headline(tour) == "3rd in the tour"
}

test "riders who are level in everything share a place, and a shared first is a win" {
  tour = tour_of(List.filled(3, fates_of([[:you, :dawit], [:chiara], [:bram], [:anouk]])))
  expect table_of(tour) == "1 You 30, 1 Dawit 30, 3 Chiara 12, 4 Bram 6, 5 Anouk 3"
  expect tour_headline(tour) == "You win the tour!"
}

test "between stages, the companions think what they did when opinions settled" {
  expect companions.map(judge => opinion_now(after_dawits_sprint(42), judge))
    == [:wary, :content, :content, :content]
}
