// The road's surface and its verges.
import ../rules/road { Road, half_width, race_length }
import ../rules/vector { Vector }
import ./brush { Brush, noise }

pub const road_color = "#565c66"

// A rectangle that bends with the road.
pub fn patch(road: Road, from: F64, to: F64, left: F64, right: F64) -> List<Vector> {
  [
    road.point_at(from, left),
    road.point_at(to, left),
    road.point_at(to, right),
    road.point_at(from, right),
  ]
}

// The center line and the direction to its right, at one place.
data Section { middle: Vector, right: Vector }

// Draws the road around the place that's `along` meters from the start.
pub fn draw_road(brush: Brush, road: Road, along: F64) {
  sections = sections_around(road, along)
  brush.ground([band(sections, -7.6, 7.6)], "#5c9a4a")
  brush.ground([band(sections, -7.2, -6.2), band(sections, 6.2, 7.2)], "#78b4cf")
  brush.ground([band(sections, -6.0, 6.0)], "#6fae52")
  brush.ground([band(sections, -half_width - 0.3, half_width + 0.3)], "#b9ad8a")
  brush.ground([band(sections, -half_width, half_width)], road_color)
  edge_lines = [band(sections, -3.25, -3.17), band(sections, 3.17, 3.25)]
  brush.ground(edge_lines, "#c9ccce")

  meter = along.floor().to_int_clamped()
  draw_dashes(brush, road, meter)
  draw_grit(brush, road, meter)
  if along > race_length - 200.0 { draw_finish_line(brush, road) }
}

// Far parts need fewer corners. They're at fixed places on the road, so that it doesn't shimmer.
fn sections_around(road: Road, along: F64) -> List<Section> {
  middle = (along / 8.0).floor().to_int_clamped() * 8
  var sections = List<Section>()
  for offset in -240..=400 by 2 {
    if not (-24 <= offset <= 64) and offset % 8 != 0 { continue }
    here = F64(middle + offset)
    sections.push(Section {
      middle: road.point_at(here, 0.0),
      right: Vector.toward(road.heading_at(here)).to_right(),
    })
  }

  sections
}

fn band(sections: [Section], left: F64, right: F64) -> List<Vector> {
  sections.map(it => it.middle + it.right * left)
    + sections.reversed().map(it => it.middle + it.right * right)
}

fn draw_dashes(brush: Brush, road: Road, meter: Int) {
  first = meter.floor_div(6) - 12
  dashes = List.filled_by(36, i => {
    start = F64((first + i) * 6)
    patch(road, start, start + 2.0, -0.05, 0.05)
  })

  brush.ground(dashes, "#c9ccce")
}

// Small things that rush past are what make the riders look fast.
fn draw_grit(brush: Brush, road: Road, meter: Int) {
  var stones = List<List<Vector>>(), tufts = List<List<Vector>>(), daisies = List<List<Vector>>()
  for i in (meter - 14) * 2..(meter + 34) * 2 {
    along = F64(i) / 2.0
    across = (noise(i, 1) * 2.0 - 1.0) * 3.1
    stones.push(patch(road, along, along + 0.7, across, across + 0.04))
    verge = (3.9 + noise(i, 2) * 1.9) * (if i % 2 == 0 { 1.0 } else { -1.0 })
    tufts.push(patch(road, along, along + 0.6, verge, verge + 0.12))
    flower = (3.9 + noise(i, 3) * 1.9) * -verge.sign()
    daisies.push(patch(road, along, along + 0.14, flower, flower + 0.08))
  }

  brush.ground(stones, "rgb(255 255 255 / 0.05)")
  brush.ground(tufts, "#62a14a")
  brush.ground(daisies, "#f4f2cf")
}

fn draw_finish_line(brush: Brush, road: Road) {
  size = half_width / 8.0
  brush.ground(
    [patch(road, race_length, race_length + 3.0 * size, -half_width, half_width)],
    "#fff",
  )
  squares = List.filled_by(24, i => {
    (row, column) = (i / 8, i % 8 * 2 + i / 8 % 2)
    (from, left) = (race_length + F64(row) * size, F64(column) * size - half_width)
    patch(road, from, from + size, left, left + size)
  })

  brush.ground(squares, "#1b2230")
}
