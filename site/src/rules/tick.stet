// One tick of a race. It takes everyone's controls and says what happens, and it doesn't know which
// of them came from a keyboard.
part of race

// `controls` are in the order of `Rider.all`.
pub fn Race.advance(edit self, controls: [Controls]) {
  require controls.size == rider_count

  claim @ticks == old @ticks + (if (old self).is_over() { 0 } else { 1 })

  // The tick goes to whoever was in front when it began, and to nobody else.
  claim every rider: Rider {
    @ledger.ticks_led(rider)
      == (old self).ledger.ticks_led(rider) + (if (old self).leader() == rider { 1 } else { 0 })
  }

  // It goes on the end of the ledger, where the remarks look for it.
  claim if (old self).leader() is none {
    identical(@ledger, old @ledger)
  } else {
    @ledger.is_a_tick_on_from(old @ledger, not (old self).are_opinions_settled())
  }

  // It sways opinions only if they hadn't settled when it began.
  claim every rider: Rider {
    is_swaying = (old self).leader() == rider and not (old self).are_opinions_settled()
    @ledger.ticks_judged(rider)
      == (old self).ledger.ticks_judged(rider) + (if is_swaying { 1 } else { 0 })
  }

  // Nothing that happens once the leader is inside the last 310 m changes what anyone thinks.
  claim if (old self).are_opinions_settled() {
    every judge: Rider {
      every rider: Rider {
        opinion(@ledger, judge, rider) == opinion(old @ledger, judge, rider)
      }
    }
  }

  // Every bike is moved by the same rule.
  claim if not (old self).is_over() {
    every rider: Rider {
      identical(
        @bike(rider),
        moved(
          (old self).bike(rider),
          controls[Int(rider)],
          old @bikes,
          (old self).in_the_way_of(rider),
          old @road,
          old @seconds(),
        ),
      )
    }
  }

  // Each is ridden in its own rider's air.
  claim if not (old self).is_over() {
    every rider: Rider {
      if (old self).air(rider) returns air {
        is_ridden_in(
          air,
          @bike(rider),
          (old self).bike(rider),
          controls[Int(rider)],
          (old self).in_the_way_of(rider),
        )
      }
    }
  }

  // Nobody who's still racing is slowed or pushed by a rider who has finished. With only those
  // nearby, they ride as freely as if they were alone, in the same air as the page shows.
  claim every rider: Rider {
    if (old self).is_racing(rider)
        and is_clear_but_for_finishers(old self, rider)
        and (old self).air(rider) returns air {
      identical(@bike(rider), (old self).bike(rider).ridden(controls[Int(rider)], air))
    }
  }

  // Each bike gets further along.
  claim every i in 0..rider_count {
    if not (old self).is_over() and old @bikes[i].along.abs() <= 100_000.0 {
      not (@bikes[i].along < old @bikes[i].along + 0.079)
    }
  }

  claim identical(@road, old @road) and @ledger.carried == old @ledger.carried

  // A result stands.
  claim every i in 0..rider_count { old @fates[i] == :racing or @fates[i] == old @fates[i] }

  // A rider finishes on reaching the line, and is caught when the pack reaches them, and no sooner.
  claim every i in 0..rider_count {
    if old @fates[i] == :racing {
      is_right_fate(@fates[i], old @bikes[i].along, @bikes[i].along, @pack.along, old @seconds())
    }
  }

  claim every i in 0..rider_count {
    if old @fates[i] == :racing and @fates[i] is :caught(_, recorded) { recorded == @ledger.ticks }
  }

  claim if not (old self).is_over() {
    identical(@pack, chased(old @pack, @road.wind_at(old @pack.along, old @seconds())))
  }

  claim if (old self).is_over() { identical(self, old self) }

  prove every rider: Rider {
    if @is_racing(rider) and is_clear_but_for_finishers(self, rider) {
      @in_the_way_of(rider).filter(other => are_touching(@bike(rider), other)).is_empty()
    }
  } by {
    finishers_are_not_touched(self, rider)
  }

  if @is_over() { return }
  (leader, is_judged) = (@leader(), not @are_opinions_settled())
  seconds = @seconds()
  bikes = Rider.all.map(
    rider => moved(
      @bike(rider),
      controls[Int(rider)],
      @bikes,
      @in_the_way_of(rider),
      @road,
      seconds,
    )
  )
  pack = chased(@pack, @road.wind_at(@pack.along, seconds))
  if leader is some(rider) { @ledger.credit(rider, is_judged) }
  fates = List.filled_by(
    rider_count,
    i => fate_after(@fates[i], @bikes[i].along, bikes[i].along, pack, seconds, @ledger.ticks),
  )

  @ticks += 1
  @bikes = bikes
  @pack = pack
  @fates = fates
}

// Whether everyone within a bike's length and width of `rider` has finished.
spec fn is_clear_but_for_finishers(race: Race, rider: Rider) -> Bool {
  bike = race.bike(rider)
  every i, other in race.bikes {
    i == Int(rider)
      or race.fates[i] is :finished(_)
      or (bike.along - other.along).abs() >= 1.7
      or (bike.across - other.across).abs() >= 0.56
  }
}
