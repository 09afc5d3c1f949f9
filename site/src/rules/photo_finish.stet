// Timing a rider to the line, finely enough to part two who cross it in the same tick.
import ./bike { tick_seconds }
import ./road { race_length }

// It's in milliseconds, and goes by the ground covered, since touching a wheel cuts a bike's speed
// after it has moved.
pub fn crossing_time(from: F64, to: F64, seconds: F64) -> Int {
  // It falls within the tick, when a rider who moved evenly was on the line, to the millisecond.
  spec elapsed = F64(result) - seconds * 1000.0
  claim if 1599.0 <= from < 1600.0 <= to <= 1601.0
      and to - from >= 0.01
      and 0.0 <= seconds <= 1000.0 {
    -0.51 <= elapsed <= 20.51 and (elapsed - 20.0 * (1600.0 - from) / (to - from)).abs() <= 0.51
  }

  crossed_at = seconds + tick_seconds * (race_length - from) / (to - from)
  (crossed_at * 1000.0).round().to_int_clamped()
}
