// Whom a companion will help, and what they do about the rest.
import ./echelon { Followers, helpful_line, squeezing_line, stagger }
import ./fairness { opinion }
import ./line { alongside, lead_over, next_ahead, wheel_for }
import ./race { Race, tempo_watts }
import ./riders { Rider, companions, ticks_per_second }

const chase_watts = 450.0
pub const sulking_watts = 345.0

// A shirker who has been dropped, or has ridden away, is no longer anyone's concern.
const group_reach = 16.0

// The riders in the group whom `judge` won't help.
pub fn shirkers(race: Race, judge: Rider) -> List<Rider> {
  claim every rider: Rider {
    result.has(rider)
      == (is_nearby(race, judge, rider) and opinion(race.ledger, judge, rider) == :fed_up)
  }

  // Nobody within sight gets away with two long turns.
  claim every rider: Rider {
    if is_nearby(race, judge, rider)
        and race.ledger.ticks_remembered(judge) - race.ledger.ticks_remembered(rider)
          > 17 * ticks_per_second {
      result.has(rider)
    }
  }

  // Nobody is shut out over less than a long turn, least of all by someone who has done less.
  claim every rider in result {
    race.ledger.ticks_remembered(judge) - race.ledger.ticks_remembered(rider)
      > 14 * ticks_per_second
  }

  Rider.all.filter(
    rider => is_in_group(race, judge, rider) and opinion(race.ledger, judge, rider) == :fed_up
  )
}

// The companion to name as a shirker of `judge`'s, which is the first in the order of `Rider.all`.
pub fn grudge(race: Race, judge: Rider) -> Rider? {
  spec shut_out = shirkers(race, judge)
  claim (result is none) == shut_out.all(rider => rider == :you)
  claim if result is some(named) {
    named != :you
      and shut_out.has(named)
      and every other in shut_out { other == :you or Int(named) <= Int(other) }
  }

  unwelcome = shirkers(race, judge)
  companions.first_where(rider => unwelcome.has(rider))
}

fn is_in_group(race: Race, judge: Rider, rider: Rider) -> Bool {
  race.is_racing(rider) and lead_over(race, judge, rider).abs() < group_reach
}

// The claims' own word for the same thing, so that a slip in the code above isn't in them too.
spec fn is_nearby(race: Race, judge: Rider, rider: Rider) -> Bool {
  race.is_racing(rider) and lead_over(race, judge, rider).abs() < 16.0
}

// A rider goes round a shirker to get at the wheel beyond. But a shirker who has come to the front
// to make amends is followed like anyone else.
pub fn worth_following(race: Race, line: [Rider], rider: Rider) -> List<Rider> {
  claim every other: Rider {
    result.has(other) == (line.has(other) and is_welcome_ahead(race, line, rider, other))
  }

  unwelcome = shirkers(race, rider)
  line.filter(other => not unwelcome.has(other) or wheel_for(race, line, other) is none)
}

// Whether `other` is no shirker to `rider`, or else has none of `line` within 8 m in front.
pub spec fn is_welcome_ahead(race: Race, line: [Rider], rider: Rider, other: Rider) -> Bool {
  not shirkers(race, rider).has(other)
    or every third in line { not (0.0 < lead_over(race, third, other) < 8.0) }
}

// How a rider treats the others while leading them.
pub data Pull { across: Int, watts: F64 }

pub fn pull(race: Race, line: [Rider], rider: Rider) -> Pull {
  spec wind = race.felt_wind(rider)
  spec shut_out = shirkers(race, rider)

  // A rider who thinks that the work is fair leaves room and rides properly, and nobody else does.
  claim if shut_out.is_empty() {
    result.across == helpful_line(wind) and result.watts >= tempo_watts
  } else {
    result.watts < tempo_watts
      and result.across == squeezing_line(
        wind,
        min(line.count(other => deserves_room(race, rider, shut_out, other)), 3),
      )
  }

  // With a shirker about, the shelter never reaches a fourth follower.
  claim if not shut_out.is_empty() and stagger(wind) != 0 {
    (result.across + 4 * stagger(wind)).abs() > 310
  }

  // A shirker who has the leader's wheel to themselves gets nothing, whoever else is on the road.
  claim every shirker in shut_out {
    if lead_over(race, rider, shirker) > 0.0
        and line.all(
          other => other == shirker
            or lead_over(race, rider, other) < 0.0
            or lead_over(race, shirker, other) >= 1.2
        ) {
      result.across == if wind.cross >= 0 { 310 } else { -310 }
    }
  }

  felt = race.felt_wind(rider)
  unwelcome = shirkers(race, rider)
  if unwelcome.is_empty() {
    is_chasing = next_ahead(race, line, rider) is not none
    return Pull {
      across: helpful_line(felt),
      watts: if is_chasing { chase_watts } else { tempo_watts },
    }
  }

  Pull {
    across: squeezing_line(felt, room_to_leave(race, line, rider, unwelcome)),
    watts: sulking_watts,
  }
}

// Whether `other` is a worker who's following `leader`, and isn't a wheel behind any shirker who
// is.
spec fn deserves_room(race: Race, leader: Rider, shut_out: [Rider], other: Rider) -> Bool {
  not shut_out.has(other)
    and is_nearby(race, leader, other)
    and lead_over(race, leader, other) >= 0.0
    and every shirker in shut_out {
      if lead_over(race, leader, shirker) > 0.0 { lead_over(race, shirker, other) < 1.2 }
    }
}

// The road has to run out at the first shirker, so a worker who's further back gets no room either.
// One who's alongside does, and can fight for it. One who's ahead of the leader needs none.
fn room_to_leave(race: Race, line: [Rider], leader: Rider, unwelcome: [Rider]) -> Followers {
  claim result == min(line.count(other => deserves_room(race, leader, unwelcome, other)), 3)

  behind = unwelcome.filter(shirker => lead_over(race, leader, shirker) > 0.0)
  welcome = line.count(other => {
    not unwelcome.has(other)
      and is_in_group(race, leader, other)
      and lead_over(race, leader, other) >= 0.0
      and behind.all(shirker => lead_over(race, shirker, other) < alongside)
  })

  min(welcome, 3)
}
