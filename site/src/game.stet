// The page's state: which race is on, and the clock that drives it.
import ./rules/bike { tick_seconds }
import ./rules/ride { Ride }

// After a longer gap between frames than this, the race slows down and doesn't jump.
const longest_frame_seconds = 0.25

pub var ride = Ride(1)

// The time that has passed since the last tick.
pub var spare_seconds = 0.0

pub fn pass_time(seconds: F64) {
  @spare_seconds += min(seconds, longest_frame_seconds)
  while @spare_seconds >= tick_seconds {
    @spare_seconds -= tick_seconds
    @ride.tick(none)
  }
}
