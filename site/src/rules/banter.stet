// What the companions say to the player when the lead changes hands.
import ./fairness { opinion }
import ./ledger { Ledger, Turn }
import ./race { Race }
import ./riders { Rider, rider_count, ticks_per_second }

pub data Remark { speaker: Rider, words: Literal }

const remark_ticks: Int = 3 * ticks_per_second

pub fn remark(race: Race) -> Remark? {
  // It's made by a companion, and is gone three seconds after the lead changed, by the race's
  // clock.
  claim if result is some(said) {
    said.speaker != :you
      and race.ledger.turns.last() is some(latest)
      and race.ticks - (race.ledger.ticks - latest.ticks) <= 150
  }

  // Nobody is belittled who had a fifth of all the time in front as the lead changed, and nobody is
  // scolded by a companion who's 10 seconds or less ahead of them.
  claim if result is some(said) and said.words == "Is that all?" {
    race.ledger.turns.last() is some(latest)
      and 5 * race.ledger.ticks_led_or_carried(:you)
        < Rider.all.sum(rider => race.ledger.ticks_led_or_carried(rider)) - latest.ticks
  }

  claim if result is some(said)
      and said.words is "About time!" | "You owe us a turn." | "No more free rides!" {
    race.ledger.ticks_remembered(said.speaker) - race.ledger.ticks_remembered(:you) > 500
  }

  // The ledger stops when somebody wins, and there are no more turns to speak of.
  if race.is_won() { return none }
  ledger = race.ledger
  [.., previous, turn] = ledger.turns else return none

  // A turn with nothing judged in it began after opinions had settled.
  if turn.judged == 0 { return none }
  if turn.ticks > remark_ticks or previous.ticks < ticks_per_second / 2 { return none }
  if turn.rider == :you {
    is_overdue = opinion(ledger, previous.rider, :you) != :content
    return Remark {
      speaker: previous.rider,
      words: if is_overdue { "About time!" } else { "Your turn!" },
    }
  }

  speaker = turn.rider
  match opinion(ledger, speaker, :you) {
    :fed_up => Remark { speaker, words: "No more free rides!" }
    :wary => Remark { speaker, words: "You owe us a turn." }
    :content if previous.rider != :you => none
    :content if previous.ticks >= 4 * ticks_per_second => Remark { speaker, words: "Good turn!" }
    :content if had_done_share(ledger, turn) => none
    :content => Remark { speaker, words: "Is that all?" }
  }
}

// Whether the player had a fifth of all the time in front when a companion began the latest turn.
fn had_done_share(ledger: Ledger, latest: Turn) -> Bool {
  ledger.ticks_led_or_carried(:you) * rider_count
    >= ledger.all_ticks_led_or_carried() - latest.ticks
}
