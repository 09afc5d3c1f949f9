// What stands beside the road, and where.
import ../rules/road { Road, race_length }
import ../rules/vector { Vector }
import ./brush { noise }

pub type Kind = poplar | flag | windmill | spectator | sign(meters_to_go: Int) | arch(span: Vector)

// `number` sets whatever varies from one to the next.
pub data Prop { kind: Kind, position: Vector, number: Int }

const signs_at: List<Int> = [1000, 500, 300, 200, 100]

// Everything within sight of the place that's `along` meters from the start.
pub fn props_around(road: Road, along: F64) -> List<Prop> {
  here = along.to_int_clamped()
  var props = List<Prop>()
  for meter in here - 130..here + 260 {
    for (kind, across) in props_at(road, meter) {
      number = meter * 2 + (if across < 0.0 { 0 } else { 1 })
      props.push(Prop { kind, position: road.point_at(F64(meter), across), number })
    }
  }

  props
}

// What stands at one meter of the road, and how far to the right of the center line.
fn props_at(road: Road, meter: Int) -> List<(Kind, F64)> {
  var found = List<(Kind, F64)>()
  to_go = race_length.to_int_clamped() - meter
  if meter % 9 == 0 {
    avenue = noise(meter.floor_div(72), road.seed)
    if avenue < 0.55 { found.push((:poplar, side_of(avenue < 0.27) * 9.5)) }
  }

  if meter % 25 == 12 { found.push((:flag, side_of(meter % 50 == 12) * 5.4)) }
  if meter % 190 == 70 {
    found.push((:windmill, side_of(noise(meter, road.seed) < 0.5) * 25.0))
  }

  if signs_at.has(to_go) { found.push((:sign(to_go), 4.9)) }
  if to_go == 0 {
    found.push((:arch(road.point_at(race_length, 4.0) - road.point_at(race_length, 0.0)), 0.0))
  }

  if -30 < to_go < 110 {
    for side in [-1, 1] {
      is_there = noise(meter, side) * 120.0 > F64(to_go.abs())
      if is_there {
        found.push((:spectator, F64(side) * (4.4 + noise(meter, side + 5) * 1.3)))
      }
    }
  }

  found
}

fn side_of(is_left: Bool) -> F64 {
  if is_left { -1.0 } else { 1.0 }
}
