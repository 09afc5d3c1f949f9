// What's written over the riders' heads.
import browser
import ../rules/banter { remark }
import ../rules/race { Race }
import ../rules/riders { Rider }
import ./brush { Brush }
import ./bubble { bubble_area }
import ./camera { Pixel }
import ./cast { breakaway_cyclist, position_now }
import ./cyclist { cyclist_area }

const navy: Literal = "#111a30"

fn above(brush: Brush, race: Race, rider: Rider, extra: F64) -> Pixel {
  brush.camera.project(position_now(race, rider, extra), up: 1.8)
}

// A triangle that points down at `tip`. Its size is in pixels.
fn pointer(tip: Pixel, size: F64) -> List<Pixel> {
  top = tip.y - size * 1.35
  [tip, Pixel { ..tip, x: tip.x - size, y: top }, Pixel { ..tip, x: tip.x + size, y: top }]
}

pub fn draw_player_marker(brush: Brush, race: Race, extra: F64) {
  tip = above(brush, race, :you, extra)
  brush.polygon(pointer(Pixel { ..tip, y: tip.y + 3.0 }, 11.0), navy)
  brush.polygon(pointer(tip, 7.5), Rider.you.color)
}

pub fn draw_remark(brush: Brush, race: Race, extra: F64) {
  said = remark(race) else return
  if brush.camera.depth(position_now(race, said.speaker, extra)) < 6.0 { return }
  tip = above(brush, race, said.speaker, extra)
  brush.set_font(15.0)
  width = brush.pen.measure_text(said.words).width + 24.0
  player = cyclist_area(brush.camera, breakaway_cyclist(race, :you, extra))
  area = bubble_area(tip, width, player, above(brush, race, :you, extra).x, brush.camera.width)

  brush.polygon(pointer(tip, 7.0), said.speaker.color)
  brush.pen.begin_path()
  brush.pen.round_rect(area.left, area.top, width, 30.0, 10.0)
  brush.pen.fill()
  brush.text(said.words, area.left + width / 2.0, area.top + 16.0, 15.0, navy)
}
