// Paints one frame of the race, from the back of the picture to the front.
import browser
import ../rules/race { Race }
import ../rules/riders { Rider }
import ../rules/vector { Vector }
import ./brush { Brush }
import ./cast { breakaway_cyclist, pack_cyclists }
import ./cyclist { Cyclist, draw_cyclist, draw_shadow }
import ./land { draw_distance, draw_fields, draw_sky }
import ./props { draw_prop }
import ./roadside { Prop, props_around }
import ./tarmac { draw_road }

// Something that stands up from the ground, and so can hide what's behind it.
type Figure = cyclist(Cyclist) | prop(Prop)

fn Figure.position(self) -> Vector {
  match self {
    :cyclist(cyclist) => cyclist.position
    :prop(prop) => prop.position
  }
}

// `along` is the part of the road that the camera is on.
pub fn draw_ground(brush: Brush, race: Race, along: F64) {
  brush.pen.line_cap = :round
  brush.pen.line_join = :round
  draw_sky(brush)
  draw_fields(brush, race.road.seed)
  draw_road(brush, race.road, along)
  draw_distance(brush)
}

// `extra` is the seconds since the last tick.
pub fn draw_figures(brush: Brush, race: Race, along: F64, extra: F64) {
  camera = brush.camera
  cyclists = (
    Rider.all.map(rider => breakaway_cyclist(race, rider, extra)) + pack_cyclists(race, extra)
  ).filter(it => camera.depth(it.position) > 3.0 and camera.may_see(it.position, 1.0))
  props = props_around(race.road, along)
    .filter(it => camera.depth(it.position) > 4.0 and camera.may_see(it.position, 7.0))
  for cyclist in cyclists { draw_shadow(brush, cyclist) }

  seconds = race.seconds() + extra
  breeze = race.road.breeze(seconds)
  figures = cyclists.map(it => Figure.cyclist(it)) + props.map(it => Figure.prop(it))
  for figure in figures.sorted_by(it => -camera.depth(it.position())) {
    match figure {
      :cyclist(cyclist) => draw_cyclist(brush, cyclist)
      :prop(prop) => draw_prop(brush, prop, breeze, seconds)
    }
  }
}
