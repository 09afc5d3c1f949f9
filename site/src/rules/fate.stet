// How each rider's race ends: over the line, or caught by the pack.
import ./pack { Pack }
import ./photo_finish { crossing_time }
import ./road { race_length }

// `ledger_ticks` is how many ticks had been credited, to anyone, when the rider was caught.
pub type Fate = racing | finished(milliseconds: Int) | caught(meters: Int, ledger_ticks: Int)

// Whether this is the right fate for a rider who rode from `from` to `to`, in the tick that began
// at `seconds`, and at whose end the pack was at `pack`.
pub spec fn is_right_fate(fate: Fate, from: F64, to: F64, pack: F64, seconds: F64) -> Bool {
  match fate {
    :racing => not (to >= 1600.0) and not (pack >= to)
    :caught(meters, _) => to < 1600.0 and pack >= to and (to < 0.0 or F64(meters) == to.floor())
    :finished(milliseconds) => to >= 1600.0 and milliseconds == crossing_time(from, to, seconds)
  }
}

// The fate of a rider who rode from `from` to `to`, in the tick that began at `seconds`.
pub fn fate_after(
  fate: Fate,
  from: F64,
  to: F64,
  pack: Pack,
  seconds: F64,
  ledger_ticks: Int,
) -> Fate {
  claim if fate == :racing {
    is_right_fate(result, from, to, pack.along, seconds)
  } else {
    result == fate
  }

  claim if fate == :racing and result is :caught(_, recorded) { recorded == ledger_ticks }

  if fate != :racing { return fate }
  if to >= race_length { return :finished(crossing_time(from, to, seconds)) }
  if pack.along >= to { :caught(to.to_int_clamped(), ledger_ticks) } else { :racing }
}
