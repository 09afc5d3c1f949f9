// The points of a tour, and the order that they put the riders in.
import ./fairness { Opinion, opinion }
import ./ledger { Ledger }
import ./report { ordinal }
import ./riders { Rider }
import ./tour { Place, Placing, Tour }

table points_for(place: Place) -> Int {
  1 => 10
  2 => 6
  3 => 4
  4 => 2
  5 => 1
}

pub fn points(placing: Placing) -> Int {
  claim result == if placing.has_finished { [10, 6, 4, 2, 1][placing.place - 1] } else { 0 }

  if placing.has_finished { points_for(placing.place) } else { 0 }
}

pub fn stage_points(tour: Tour, rider: Rider) -> List<Int> {
  claim result == tour.stages.map(stage => points(stage.placings[Int(rider)]))

  tour.stages.map(stage => points(stage.placing(rider)))
}

pub fn total_points(tour: Tour, rider: Rider) -> Int {
  claim result == tour.stages.sum(stage => points(stage.placings[Int(rider)]))

  stage_points(tour, rider).sum()
}

// The least comes first. A stage that's still to be ridden is the same for everyone.
fn rank(tour: Tour, rider: Rider) -> (Int, Int, Int, Int) {
  (
    -total_points(tour, rider),
    place_in_stage(tour, 2, rider),
    place_in_stage(tour, 1, rider),
    place_in_stage(tour, 0, rider),
  )
}

fn place_in_stage(tour: Tour, index: Size, rider: Rider) -> Int {
  if index < tour.stages.size { tour.stages[index].placing(rider).place } else { 0 }
}

// By points, or else by the latest stage in which their places differed.
spec fn is_ahead(tour: Tour, rider: Rider, other: Rider) -> Bool {
  (mine, theirs) = (total_points(tour, rider), total_points(tour, other))
  mine > theirs
    or (mine == theirs and any i, stage in tour.stages {
      stage.placing(rider).place < stage.placing(other).place
        and every later in i + 1..tour.stages.size {
          tour.stages[later].placing(rider).place == tour.stages[later].placing(other).place
        }
    })
}

pub fn place_in_tour(tour: Tour, rider: Rider) -> Int {
  claim result == 1 + Rider.all.count(other => is_ahead(tour, other, rider))

  1 + Rider.all.count(other => rank(tour, other) < rank(tour, rider))
}

pub fn standings_order(tour: Tour) -> List<Rider> {
  claim is_permutation(result, Rider.all)
  claim every later in 0..result.size {
    every earlier in 0..later { not is_ahead(tour, result[later], result[earlier]) }
  }

  Rider.all.sorted_by(rider => rank(tour, rider))
}

pub fn tour_headline(tour: Tour) -> Text {
  claim (result == "You win the tour!")
    == (tour.is_over() and every other: Rider { not is_ahead(tour, other, :you) })

  // Nobody is told that they've won with fewer points than a rival.
  claim if result == "You win the tour!" {
    every other: Rider { total_points(tour, :you) >= total_points(tour, other) }
  }

  if not tour.is_over() { return "Standings" }
  place = place_in_tour(tour, :you)
  if place == 1 { "You win the tour!" } else { "{ordinal(place)} in the tour" }
}

// What `judge` thinks of the player between stages.
pub fn opinion_now(tour: Tour, judge: Rider) -> Opinion {
  // It's the face that they'll start the next stage with.
  claim result == opinion(tour.next_ride().race.ledger, judge, :you)

  opinion(Ledger(carried: tour.carried()), judge, :you)
}
