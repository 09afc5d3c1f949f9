// The placings, and the figures behind the chart of who did the work.
import ./fate { Fate }
import ./ledger { Ledger }
import ./race { Race }
import ./riders { Rider }

// Finishers come first, by their times, and then the riders who were caught, by how far they got.
fn rank(fate: Fate) -> (Int, Int) {
  match fate {
    :finished(milliseconds) => (0, milliseconds)
    :racing => (1, 0)
    :caught(meters, _) => (2, -meters)
  }
}

spec fn beats(a: Fate, b: Fate) -> Bool {
  match (a, b) {
    (:finished(mine), :finished(theirs)) => mine < theirs
    (:caught(mine, _), :caught(theirs, _)) => mine > theirs
    (:finished(_), _) | (:racing, :caught(_, _)) => true
    else => false
  }
}

// A rider's place is one more than the number who beat them, so a dead heat is shared.
pub fn place_of(race: Race, rider: Rider) -> Int {
  claim result == 1 + race.fates.count(other => beats(other, race.fate(rider)))

  1 + race.fates.count(other => rank(other) < rank(race.fate(rider)))
}

pub fn finishing_order(race: Race) -> List<Rider> {
  claim is_permutation(result, Rider.all)
  claim every later in 0..result.size {
    every earlier in 0..later {
      not beats(race.fate(result[later]), race.fate(result[earlier]))
    }
  }

  Rider.all.sorted_by(rider => rank(race.fate(rider)))
}

// The riders, from the one who led longest to the one who led least.
pub fn workers(ledger: Ledger) -> List<Rider> {
  claim is_permutation(result, Rider.all)
  claim every i in 1..result.size {
    ledger.ticks_led(result[i - 1]) >= ledger.ticks_led(result[i])
  }

  Rider.all.sorted_by(rider => -ledger.ticks_led(rider))
}

// A rider's share of the time at the front, to the nearest percent.
pub fn percent_led(ledger: Ledger, rider: Rider) -> Int {
  claim 2 * (result * ledger.ticks - 100 * ledger.ticks_led(rider)).abs() <= ledger.ticks

  nearest_percent(ledger.ticks_led(rider), ledger.ticks)
}

fn nearest_percent(part: Int, whole: Int) -> Int {
  if whole == 0 { 0 } else { (200 * part + whole) / (2 * whole) }
}

// The share that the verdict goes by, sprint included. A rider who's caught never leads again, so
// all the ticks that they led are among those that had been credited by then.
pub fn percent_for_verdict(race: Race, rider: Rider) -> Int {
  :caught(_, ledger_ticks) = race.fate(rider) else return percent_led(race.ledger, rider)
  nearest_percent(race.ledger.ticks_led(rider), ledger_ticks)
}

// A turn, with the tick on which it began.
pub data Spell { rider: Rider, start: Int, ticks: Int }

pub fn timeline(ledger: Ledger) -> List<Spell> {
  claim result.size == ledger.turns.size
  claim every i, turn in ledger.turns {
    result[i] == Spell {
      rider: turn.rider,
      start: ledger.turns[..i].sum(it => it.ticks),
      ticks: turn.ticks,
    }
  }

  var spells = List<Spell>(), start = 0
  for turn in ledger.turns {
    spells.push(Spell { rider: turn.rider, start, ticks: turn.ticks })
    start += turn.ticks
  }

  spells
}
