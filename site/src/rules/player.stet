// What the player's keys mean. They come out as the same controls that the companions use.
import ./bike { Controls, cruising_speed }
import ./line { alongside, lead_over, place_behind, wheel_for }
import ./race { Race, tempo_watts }
import ./riders { Rider }
import ./tactics { dropping_speed, flat_out }

pub type Pedaling = easing | steady | pushing | sprinting

// `steer` goes from -1 (left) to 1.
pub data Input { steer: F64 = 0.0, pedaling: Pedaling = :steady }

const pushing_speed = 1.4

// `others` has the companions who are in line.
pub fn controls(race: Race, others: [Rider], input: Input) -> Controls {
  pace = steady_pace(race, others)
  speed = match input.pedaling {
    :easing => pace - dropping_speed
    :steady => pace
    :pushing => pace + pushing_speed
    :sprinting => flat_out
  }

  Controls { steer: input.steer, speed }
}

// With no key held, the player keeps up with the wheel in front, or rides a proper turn.
fn steady_pace(race: Race, others: [Rider]) -> F64 {
  wheel = wheel_for(race, others, :you) else return cruising_speed(tempo_watts, race.wind(:you))
  (along, _) = place_behind(race, wheel, :you)
  race.bike(wheel).speed + ((along - race.bike(:you).along) * 0.4).clamp(-0.6, 0.25)
}

// The companions won't follow a player who has sat up, pulled out of the line or let a gap open.
pub fn is_in_line(race: Race, others: [Rider], input: Input) -> Bool {
  if input.pedaling == :easing { return false }
  wheel = wheel_for(race, others, :you) else return true
  (along, across) = place_behind(race, wheel, :you)
  bike = race.bike(:you)
  (across - bike.across).abs() < 1.8
    and along - bike.along < 2.5
    and lead_over(race, wheel, :you) > alongside
}
