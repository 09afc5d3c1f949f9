// The results, in words.
import ./race { Race }
import ./results { finishing_order, percent_for_verdict, place_of, workers }
import ./riders { Rider }

pub table ordinal(place: Int) -> Str {
  1    => "1st"
  2    => "2nd"
  3    => "3rd"
  4    => "4th"
  else => "5th"
}

pub fn headline(race: Race) -> Text {
  claim if race.is_over() {
    (result == "You win!")
      == (race.fate(:you) is :finished(mine) and every fate in race.fates {
        if fate is :finished(theirs) { mine <= theirs }
      })
  }

  place = place_of(race, :you)
  if race.fate(:you) is :caught(_, _) { return "Caught by the pack" }
  if place == 1 { "You win!" } else { "{ordinal(place)} place" }
}

table judgment(percent: Int) -> Str {
  0..=11  => "were a passenger."
  12..=16 => "did a little less than your share."
  17..=24 => "did your share."
  else    => "did more than your share."
}

pub fn verdict(race: Race) -> Text {
  percent = percent_for_verdict(race, :you)
  hardest = workers(race.ledger)[0]
  credit = if hardest == :you { "Nobody did more." } else { "{hardest.label} did the most." }
  if race.ledger.ticks_led(:you) == 0 { return "You never took a turn. {credit}" }
  subject = if race.fate(:you) is :caught(_, _) { "Until then, you" } else { "You" }
  "{subject} {judgment(percent)} {credit}"
}

// The winner's time, a gap to it, or how far a rider got.
pub fn outcome(race: Race, rider: Rider) -> Text {
  match (race.fate(rider), race.fate(finishing_order(race)[0])) {
    (:finished(time), :finished(best)) if time > best => "+{gap_text(time - best)} s"
    (:finished(time), _) => clock_text(time)
    (:caught(meters, _), _) => "Caught at {meters.with_commas()} m"
    (:racing, _) => "Still riding"
  }
}

// A gap is rounded up, so that a rider who lost is never shown as level.
fn gap_text(milliseconds: Int) -> Text {
  hundredths = milliseconds.ceil_div(10)
  "{hundredths / 100}.{(hundredths % 100).zero_pad(2)}"
}

fn clock_text(milliseconds: Int) -> Text {
  "{milliseconds / 60_000}:{(milliseconds / 1000 % 60).zero_pad(2)}.{(milliseconds / 10 % 100).zero_pad(2)}"
}
