// Makes the air visible: the shelter behind each rider, and the wind that the player feels.
import browser
import math { tau }
import ../rules/bike { edge, meters }
import ../rules/race { Race }
import ../rules/riders { Rider }
import ../rules/shelter {
  FeltWind, Shelter, Spot, shelter_from, sweet_spot, wake_drift, wake_length,
}
import ../rules/vector { Vector }
import ./brush { Brush, noise }
import ./cast { along_now, position_now }

// How far to either side of its middle a wake gives some amount of shelter, in centimeters.
data Rib { behind: Int, half_width: Int }

// The outlines are measured from the rule itself, so the picture can't promise what isn't there.
const contours: List<List<Rib>> = [contour(8), contour(40), contour(75)]

fn contour(level: Shelter) -> List<Rib> {
  wheel = Spot { along: 0, across: 0 }
  headwind = FeltWind { head: 1000, cross: 0 }
  var ribs = List<Rib>()
  for behind in 0..wake_length by 10 {
    var half_width = 0
    while shelter_from(wheel, Spot { along: -behind, across: half_width }, headwind) >= level {
      half_width += 1
    }

    if half_width > 0 { ribs.push(Rib { behind, half_width: half_width - 1 }) }
  }

  ribs
}

// The corners of one contour, as offsets from the rider who makes the wake.
fn wake_outline(ribs: [Rib], wind: FeltWind) -> List<Spot> {
  ribs.map(rib => corner(rib, -1, wind)) + ribs.reversed().map(rib => corner(rib, 1, wind))
}

fn corner(rib: Rib, side: Int, wind: FeltWind) -> Spot {
  Spot { along: -rib.behind, across: wake_drift(rib.behind, wind) + side * rib.half_width }
}

// The companions' wakes, where the player would find them.
pub fn draw_wakes(brush: Brush, race: Race, extra: F64) {
  wind = race.felt_wind(:you)
  for ribs in contours {
    outline = wake_outline(ribs, wind)
    shapes = Rider.all.filter(rider => rider != :you).map(rider => {
      (along, across) = (along_now(race, rider, extra), race.bike(rider).across)
      outline.map(it => race.road.point_at(along + meters(it.along), across + meters(it.across)))
    })

    brush.ground(shapes, "rgb(130 240 255 / 0.2)")
  }
}

// A ring on the best place behind `wheel`, which turns red when that's off the road.
pub fn draw_sweet_spot(brush: Brush, race: Race, wheel: Rider, extra: F64) {
  offset = sweet_spot(Spot { along: 0, across: 0 }, race.felt_wind(:you))
  along = along_now(race, wheel, extra) + meters(offset.along)
  across = race.bike(wheel).across + meters(offset.across)
  ring = List.filled_by(25, i => {
    out = Vector.toward(F64(i) * tau / 24.0)
    brush.camera.project(race.road.point_at(along + out.y * 0.75, across + out.x * 0.42))
  })

  brush.line(ring, 0.04, if across.abs() > edge + 0.15 { "#ff5a4a" } else { "#ffffffd0" })
}

const streak_count = 46

// Streaks fly past the player along the wind that's felt from the saddle.
pub fn draw_wind(brush: Brush, race: Race, extra: F64) {
  wind = race.felt_wind(:you)
  forward = Vector.toward(race.road.heading_at(along_now(race, :you, extra)))
  flow = forward.to_right() * meters(wind.cross) - forward * meters(wind.head)
  center = position_now(race, :you, extra) + forward * 5.0
  for i in 0..streak_count {
    life = (race.seconds() + extra) * 1.4 + noise(i, 0)
    (birth, age) = (life.to_int_clamped(), life.floor_mod(1.0))
    scatter = Vector { x: noise(i, birth) - 0.5, y: noise(birth, i + 99) - 0.5 } * 26.0
    head = center + scatter + flow * ((age - 0.5) / 1.4)
    if brush.camera.depth(head) < 5.0 { continue }
    ends = [head, head - flow * 0.14].map(point => brush.camera.project(point, up: 0.5))
    brush.line(ends, 0.03, "rgb(255 255 255 / {2.0 * age * (1.0 - age)})")
  }
}
