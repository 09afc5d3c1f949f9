// The main pack, which chases the breakaway.
import ./bike { cruising_speed, tick_seconds }
import ./road { Wind }

const pack_watts = 415.0
const head_start = 95.0

// The front of the main pack.
pub data Pack { along: F64, speed: F64 }

// The pack as a race begins.
pub fn Pack.new(wind: Wind) -> Pack {
  Pack { along: -head_start, speed: cruising_speed(pack_watts, wind) }
}

// The pack has so many legs that it never tires, and rides at one effort from start to finish.
pub fn chased(pack: Pack, wind: Wind) -> Pack {
  claim identical(result.along, pack.along + result.speed * 0.02)

  speed = pack.speed + (cruising_speed(pack_watts, wind) - pack.speed) * 0.5 * tick_seconds
  Pack { along: pack.along + speed * tick_seconds, speed }
}
