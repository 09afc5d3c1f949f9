// What's written over the riders' heads.
import browser
import ../rules/banter { remark }
import ../rules/race { Race }
import ../rules/riders { Rider }
import ./brush { Brush }
import ./bubble { bubble_area }
import ./camera { Area, Pixel }
import ./cast { breakaway_cyclist, position_now }
import ./cyclist { cyclist_area }

const navy: Literal = "#111a30"

fn above(brush: Brush, race: Race, rider: Rider, extra: F64) -> Pixel {
  brush.camera.project(position_now(race, rider, extra), up: 1.8)
}

// A triangle that points down at `tip`. Its size is in pixels.
fn pointer(tip: Pixel, size: F64) -> List<Pixel> {
  top = tip.y - size * 1.35
  [tip, Pixel { ..tip, x: tip.x - size, y: top }, Pixel { ..tip, x: tip.x + size, y: top }]
}

pub fn draw_player_marker(brush: Brush, race: Race, extra: F64) {
  tip = above(brush, race, :you, extra)
  brush.polygon(pointer(Pixel { ..tip, y: tip.y + 3.0 }, 11.0), navy)
  brush.polygon(pointer(tip, 7.5), Rider.you.color)
}

pub fn draw_remark(brush: Brush, race: Race, extra: F64) {
  said = remark(race) else return
  if brush.camera.depth(position_now(race, said.speaker, extra)) < 6.0 { return }
  tip = above(brush, race, said.speaker, extra)
  brush.set_font(15.0)
  width = brush.pen.measure_text(said.words).width + 24.0

  // It leaves a little air around the player, and room for their marker.
  rider = cyclist_area(brush.camera, breakaway_cyclist(race, :you, extra))
  marker = above(brush, race, :you, extra)
  player = Area {
    left: rider.left - 4.0,
    top: min(rider.top, marker.y) - 14.0,
    right: rider.right + 4.0,
    bottom: rider.bottom + 4.0,
  }

  area = bubble_area(tip, width, player, marker.x, brush.camera.width)

  // The tail gets as near to the speaker as it can without leaving that area.
  root = Pixel { ..tip, x: tip.x.clamp(area.left + 17.0, area.right - 17.0), y: area.bottom }
  point = Pixel { ..root, x: tip.x.clamp(area.left, area.right) }
  brush.polygon([point] + pointer(root, 7.0)[1..], said.speaker.color)
  brush.pen.begin_path()
  brush.pen.round_rect(area.left, area.top, width, 30.0, 10.0)
  brush.pen.fill()
  brush.text(said.words, area.left + width / 2.0, area.top + 16.0, 15.0, navy)
}
