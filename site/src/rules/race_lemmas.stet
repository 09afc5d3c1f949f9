// What's proved about a race, beside the claims on its functions. Nothing here is ever run.
part of race

// The other claims ask these questions of a race, so here is what their answers mean.
pub proof fn questions_are_answered(race: Race, rider: Rider) {
  claim identical(race.bike(rider), race.bikes[Int(rider)])
  claim race.fate(rider) == race.fates[Int(rider)]
  claim race.is_racing(rider) == (race.fates[Int(rider)] is :racing)
  claim race.has_finished(rider) == (race.fates[Int(rider)] is :finished(_))
  claim race.is_over() == race.fates.all(fate => fate is :finished(_) | :caught(_, _))
  claim race.is_won() == any fate in race.fates { fate is :finished(_) }
  claim race.seconds() == F64(race.ticks) / 50.0
}

proof fn finishers_are_not_touched(race: Race, rider: Rider) {
  claim if race.is_racing(rider) and is_clear_but_for_finishers(race, rider) {
    race.in_the_way_of(rider).filter(other => are_touching(race.bike(rider), other)).is_empty()
  }
}

// Opinions that have settled stay settled, so the claims about one tick cover the rest of the race.
pub fn settling_is_final(race: Race, controls: [Controls]) -> Bool {
  require race.are_opinions_settled(), controls.size == rider_count
  require race.bikes.all(bike => bike.along.abs() <= 100_000.0)

  claim result

  leader = race.leader()
  var after = copy race
  after.advance(controls)

  // Only tests rule out a place that isn't a number.
  if after.bikes.any(bike => not (bike.along.abs() <= 100_000.0)) { return true }
  if race.is_won() {
    prove any i in 0..rider_count { race.fates[i] is :finished(_) }
    prove after.is_won()
  }

  if race.is_over() {
    prove after.is_over()
  }

  if leader is some(was) and after.leader() is some(now) {
    prove race.bike(was).along > 1290.0
    prove not (after.bike(was).along < race.bike(was).along + 0.079)
    prove after.bike(was).along > 1290.07
    prove after.bike(now).along.abs() <= 100_000.0 and after.bike(was).along.abs() <= 100_000.0
    if after.is_racing(was) {
      prove after.bike(was).spot().along >= 129_005
      prove after.bike(now).spot().along >= 129_005
      prove after.bike(now).along > 1290.0
    } else {
      prove after.fate(was) is :caught(_, _)
      prove after.pack.along >= after.bike(was).along
      prove not (after.pack.along >= after.bike(now).along)
    }

    prove after.bike(now).along > 1290.0
  }

  after.are_opinions_settled()
}
