// One line of advice for the player, whatever is going on.
import ./bike { edge }
import ./fairness { Opinion, worst_opinion }
import ./line { lead_over, next_ahead, place_behind, within_reach }
import ./player { Input }
import ./race { Race, finale_meters }
import ./ride { Ride }
import ./riders { Rider, companions, seconds_of, ticks_per_second }
import ./shelter { good_shelter }

pub type Tone = calm | prompt | alarm

pub table Advice | tone: Tone | words: Str {
  sheltered      | :calm      | "You're in the shelter. Stay in the ring as the wind moves it."
  move_left      | :prompt    | "The shelter is to your left."
  move_right     | :prompt    | "The shelter is to your right."
  close_up       | :prompt    | "Pedal harder to close up to the wheel."
  hold_wheel     | :calm      | "Hold that wheel. You're close enough."
  no_room        | :alarm     | "The shelter is off the edge of the road."
  lead_on        | :prompt    | "Your turn in front. Hold this pace."
  swing_off      | :prompt    | "That's a fair turn. Move aside and ease off."
  drop_back      | :calm      | "Ease down the line, then tuck in behind the last wheel."
  alone          | :calm      | "You're clear of the others, with all the wind to yourself."
  chase          | :alarm     | "You've lost the wheel. Pedal harder to get back."
  make_amends    | :alarm     | "You've sat in for too long. Ride up and take a turn."
  get_ready      | :prompt    | "They will sprint early. Follow a wheel, and wait."
  keep_going     | :calm      | "No more turns. Keep going, and sprint from 100 m."
  sprint         | :alarm     | "Pull out and sprint!"
}

const fair_turn_seconds = 6.0

// For this long after leading, a player may still be on their way to the back.
const dropping_ticks: Int = 10 * ticks_per_second

// With fewer meters than this to go, the player is told to sprint.
const sprint_meters = 100.0

// From the end of the turns until this many meters to go, a player in the group is told to wait.
const waiting_meters = 260.0

// Advice that changed on every tick would flicker too fast to read.
const ticks_per_advice = 20

// The line to show after a tick, in place of `showing`. It changes only every so often, except that
// an order to ease down the line goes as soon as its time is up.
pub fn advice_after_tick(showing: Advice, ride: Ride, input: Input) -> Advice {
  claim if result == :drop_back {
    ride.race.leader() == Rider.you or ride.race.ledger.has_led_within(:you, 500)
  }

  has_lapsed = showing == :drop_back and not has_just_led(ride.race)
  if has_lapsed or ride.race.ticks % ticks_per_advice == 0 { advice(ride, input) } else { showing }
}

pub fn advice(ride: Ride, input: Input) -> Advice {
  spec to_go = ride.race.meters_to_go(:you)
  spec is_leading = ride.race.leader() == Rider.you
  spec is_with_others = any other: Rider {
    other != :you and ride.race.is_racing(other) and lead_over(ride.race, :you, other).abs() <= 8.0
  }

  claim (result == :sprint) == (to_go < 100.0)

  // Nobody is told to take a turn, or to give one up, when the time for turns is over.
  claim if result is :lead_on | :swing_off | :drop_back | :make_amends {
    not (to_go < 310.0) and not ride.race.is_won()
  }

  // Nobody is told to make amends when they'd come too late.
  claim if result == :make_amends { not ride.race.are_opinions_settled() }

  // What's said of the player's work agrees with the recorded turns. They're only sent down the
  // line from the front, or within 10 seconds of it.
  spec ledger = ride.race.ledger
  claim if result == :drop_back { is_leading or ledger.has_led_within(:you, 500) }
  claim if result == :swing_off {
    ledger.turns.last() is some(turn) and turn.rider == :you and seconds_of(turn.ticks) >= 6.0
  }

  claim if result == :make_amends {
    any other: Rider {
      ledger.ticks_remembered(other) - ledger.ticks_remembered(:you) > 14 * 50
    }
  }

  // What's said of their place behind a wheel is true.
  claim if result == :hold_wheel {
    ride.wheel_for_player() is some(ahead)
      and not (place_behind(ride.race, ahead, :you).0 > ride.race.bike(:you).along)
  }

  claim if result == :sheltered { ride.race.air(:you).shelter >= 60 }

  // What's said about the others is true.
  claim if result == :get_ready { is_with_others }
  claim if result == :swing_off { is_leading and is_with_others }
  claim if result == :alone { is_leading and not is_with_others }
  claim if result == :lead_on {
    is_leading
      or every other in ride.companions_in_line() { not (lead_over(ride.race, other, :you) > 0.0) }
  }

  race = ride.race
  if race.meters_to_go(:you) < sprint_meters { return :sprint }
  if race.meters_to_go(:you) < finale_meters or race.is_won() { return advice_before_sprint(ride) }
  if race.leader() == Rider.you { return advice_in_front(race, input) }

  others = ride.companions_in_line()
  is_being_passed = others.any(other => -1.0 < lead_over(race, :you, other) < within_reach)
  if input.pedaling == :easing and is_being_passed and has_just_led(race) { return :drop_back }
  if reputation(race) == :fed_up and not race.are_opinions_settled() { return :make_amends }
  wheel = ride.wheel_for_player()
    else return if next_ahead(race, others, :you) is none { :lead_on } else { :chase }
  if advice_on_shelter(race, wheel) is some(said) { return said }

  // A player who's up against a wheel just after their turn is still on their way to the back.
  if has_just_led(race) { :drop_back } else { :hold_wheel }
}

fn has_just_led(race: Race) -> Bool {
  claim result == race.ledger.has_led_within(:you, 500)

  race.ledger.ticks_since_led(:you) is some(ticks) and ticks <= dropping_ticks
}

// The worst that any companion who's still racing thinks of the player.
fn reputation(race: Race) -> Opinion {
  worst_opinion(race.ledger, companions.filter(rider => race.is_racing(rider)), :you)
}

fn has_company(race: Race) -> Bool {
  companions.any(
    other => race.is_racing(other) and lead_over(race, :you, other).abs() <= within_reach
  )
}

// The companions are about to sprint, or already are, so a turn would be no use to anyone.
fn advice_before_sprint(ride: Ride) -> Advice {
  race = ride.race
  if race.meters_to_go(:you) > waiting_meters and has_company(race) { return :get_ready }
  is_anyone_ahead = next_ahead(race, ride.companions_in_line(), :you) is not none
  wheel = ride.wheel_for_player() else return if is_anyone_ahead { :chase } else { :keep_going }
  advice_on_shelter(race, wheel) else :keep_going
}

fn advice_in_front(race: Race, input: Input) -> Advice {
  if not has_company(race) { return :alone }
  is_paid_up = seconds_in_turn(race, :you) >= fair_turn_seconds and reputation(race) == :content
  if not is_paid_up { return :lead_on }
  if input.pedaling == :easing { :drop_back } else { :swing_off }
}

// How long the turn that's going on has lasted, if it's this rider's.
fn seconds_in_turn(race: Race, rider: Rider) -> F64 {
  if race.ledger.turns.last() is some(turn) and turn.rider == rider {
    seconds_of(turn.ticks)
  } else {
    0.0
  }
}

// Where the shelter behind `wheel` is. There's nothing to say of it to a player who only lacks it
// by being too close.
fn advice_on_shelter(race: Race, wheel: Rider) -> Advice? {
  if race.air(:you).shelter >= good_shelter { return :sheltered }
  (along, across) = place_behind(race, wheel, :you)
  bike = race.bike(:you)
  if across.abs() > edge + 0.3 { return :no_room }
  if (across - bike.across).abs() > 0.3 {
    return if across < bike.across { :move_left } else { :move_right }
  }

  if along > bike.along { :close_up } else { none }
}
