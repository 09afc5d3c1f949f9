// Whom a companion will help, and what they do about the rest.
import ./echelon { Followers, helpful_line, squeezing_line }
import ./fairness { opinion }
import ./line { alongside, lead_over, next_ahead, wheel_for }
import ./race { Race, tempo_watts }
import ./riders { Rider, ticks_per_second }

const chase_watts = 450.0
pub const sulking_watts = 345.0

// A shirker who has been dropped, or has ridden away, is no longer anyone's concern.
const group_reach = 16.0

// The riders in the group whom `judge` won't help.
pub fn shirkers(race: Race, judge: Rider) -> List<Rider> {
  claim every rider: Rider {
    result.has(rider)
      == (is_in_group(race, judge, rider) and opinion(race.ledger, judge, rider) == :fed_up)
  }

  // Nobody is shut out over less than a long turn, least of all by someone who has done less.
  claim every rider in result {
    race.ledger.ticks_led(judge) - race.ledger.ticks_led(rider) > 14 * ticks_per_second
  }

  Rider.all.filter(
    rider => is_in_group(race, judge, rider) and opinion(race.ledger, judge, rider) == :fed_up
  )
}

fn is_in_group(race: Race, judge: Rider, rider: Rider) -> Bool {
  race.is_racing(rider) and lead_over(race, judge, rider).abs() < group_reach
}

// A rider goes round a shirker to get at the wheel beyond. But a shirker who has come to the front
// to make amends is followed like anyone else.
pub fn worth_following(race: Race, line: [Rider], rider: Rider) -> List<Rider> {
  unwelcome = shirkers(race, rider)
  line.filter(other => not unwelcome.has(other) or wheel_for(race, line, other) is none)
}

// How a rider treats the others while leading them.
pub data Pull { across: Int, watts: F64 }

pub fn pull(race: Race, line: [Rider], rider: Rider) -> Pull {
  spec wind = race.felt_wind(rider)

  // A rider who thinks that the work is fair leaves room and rides properly, and nobody else does.
  claim if shirkers(race, rider).is_empty() {
    result.across == helpful_line(wind) and result.watts >= tempo_watts
  } else {
    result.watts < tempo_watts
      and any welcome: Followers { result.across == squeezing_line(wind, welcome) }
  }

  felt = race.felt_wind(rider)
  unwelcome = shirkers(race, rider)
  if unwelcome.is_empty() {
    is_chasing = next_ahead(race, line, rider) is not none
    return Pull {
      across: helpful_line(felt),
      watts: if is_chasing { chase_watts } else { tempo_watts },
    }
  }

  Pull {
    across: squeezing_line(felt, room_to_leave(race, line, rider, unwelcome)),
    watts: sulking_watts,
  }
}

// The road has to run out at the first shirker, so a worker who's further back gets no room either.
// One who's alongside does, and can fight for it. One who's ahead of the leader needs none.
fn room_to_leave(race: Race, line: [Rider], leader: Rider, unwelcome: [Rider]) -> Followers {
  behind = unwelcome.filter(shirker => lead_over(race, leader, shirker) > 0.0)
  welcome = line.count(other => {
    not unwelcome.has(other)
      and is_in_group(race, leader, other)
      and lead_over(race, leader, other) >= 0.0
      and behind.all(shirker => lead_over(race, shirker, other) < alongside)
  })

  min(welcome, 3)
}
