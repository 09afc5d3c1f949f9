// Paints one frame of the race, from the back of the picture to the front.
import browser
import ../rules/race { Race }
import ../rules/riders { Rider }
import ./brush { Brush }
import ./cast { breakaway_cyclist, pack_cyclists }
import ./cyclist { draw_cyclist, draw_shadow }
import ./land { draw_distance, draw_fields, draw_sky }
import ./tarmac { draw_road }

// `along` is the part of the road that the camera is on, and `extra` the seconds since the last
// tick.
pub fn draw_scene(brush: Brush, race: Race, along: F64, extra: F64) {
  brush.pen.line_cap = :round
  brush.pen.line_join = :round
  draw_sky(brush)
  draw_fields(brush, race.road.seed)
  draw_road(brush, race.road, along)
  draw_distance(brush)

  cyclists = (
    Rider.all.map(rider => breakaway_cyclist(race, rider, extra)) + pack_cyclists(race, extra)
  ).filter(
    cyclist => brush.camera.depth(cyclist.position) > 3.0
      and brush.camera.may_see(cyclist.position, 1.0)
  )
  for cyclist in cyclists { draw_shadow(brush, cyclist) }
  for cyclist in cyclists.sorted_by(it => -brush.camera.depth(it.position)) {
    draw_cyclist(brush, cyclist)
  }
}
