// Where everyone is in one frame of the picture.
import math { tau }
import ../rules/race { Race }
import ../rules/riders { Rider }
import ../rules/vector { Vector }
import ./brush { noise, pick }
import ./cyclist { Cyclist }

const meters_per_pedal_turn = 6.5
const pack_size = 36

const skins: List<Literal> = ["#e3ac85", "#f0c4a2", "#e8b48e", "#d49a70", "#8a5a3c"]

const pack_jerseys: List<Literal> = [
  "#c8372d", "#eef0f2", "#27408b", "#2c7a4b", "#30343f", "#c8372d",
]

// Frames fall between ticks, so each one carries the race on by the `extra` seconds since the last.
pub fn along_now(race: Race, rider: Rider, extra: F64) -> F64 {
  race.bike(rider).along + race.bike(rider).speed * extra
}

pub fn pack_along_now(race: Race, extra: F64) -> F64 { race.pack.along + race.pack.speed * extra }

pub fn position_now(race: Race, rider: Rider, extra: F64) -> Vector {
  race.road.point_at(along_now(race, rider, extra), race.bike(rider).across)
}

pub fn breakaway_cyclist(race: Race, rider: Rider, extra: F64) -> Cyclist {
  (bike, along) = (race.bike(rider), along_now(race, rider, extra))
  crank_angle = along * tau / meters_per_pedal_turn + F64(Int(rider)) * 1.3
  rocking = crank_angle.sin() * (bike.watts / 1000.0).clamp(0.0, 1.0).powi(2) * 0.2
  bend = race.road.heading_at(along + 2.0) - race.road.heading_at(along - 2.0)
  Cyclist {
    position: position_now(race, rider, extra),
    heading: race.road.heading_at(along) + bike.sideways_speed / bike.speed,
    lean: bend * 1.6 + bike.sideways_speed * 0.07 + rocking,
    crank_angle,
    is_standing: bike.watts > 600.0,
    jersey: rider.color,
    skin: skins[Int(rider)],
  }
}

// The pack is an arrowhead, with its tip at the place where it catches riders.
pub fn pack_cyclists(race: Race, extra: F64) -> List<Cyclist> {
  front = pack_along_now(race, extra)
  List.filled_by(pack_size, i => {
    along = front - F64(i) * 0.5 - min(F64(i), 3.0)
    spread = min(F64(i) * 0.16, 1.15)
    weave = 0.15 * (along * 0.08 + F64(i)).sin()
    Cyclist {
      position: race.road.point_at(along, F64((i * 2 + 2) % 5 - 2) * spread + weave),
      heading: race.road.heading_at(along),
      lean: 0.0,
      crank_angle: along * tau / meters_per_pedal_turn + F64(i),
      is_standing: false,
      jersey: pick(pack_jerseys, noise(i, 1)),
      skin: pick(skins, noise(i, 2)),
    }
  })
}
