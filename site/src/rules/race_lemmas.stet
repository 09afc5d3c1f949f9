// What's proved about a race, beside the claims on its functions. Nothing here is ever run.
part of race

// The other claims ask these questions of a race, so here is what their answers mean.
pub proof fn questions_are_answered(race: Race, rider: Rider) {
  claim identical(race.bike(rider), race.bikes[Int(rider)])
  claim race.fate(rider) == race.fates[Int(rider)]
  claim race.is_racing(rider) == (race.fates[Int(rider)] is :racing)
  claim race.has_finished(rider) == (race.fates[Int(rider)] is :finished(_))
  claim race.is_over() == race.fates.all(fate => fate is :finished(_) | :caught(_, _))
  claim race.is_won() == any fate in race.fates { fate is :finished(_) }
  claim race.seconds() == F64(race.ticks) / 50.0
}

proof fn finishers_are_not_touched(race: Race, rider: Rider) {
  claim if race.is_racing(rider) and is_clear_but_for_finishers(race, rider) {
    race.in_the_way_of(rider).filter(other => are_touching(race.bike(rider), other)).is_empty()
  }
}
