// How the things beside the road are drawn. The flags and the trees show the real wind.
import browser
import math { pi }
import ../rules/vector { Vector }
import ./brush { Brush, noise, pick }
import ./camera { Pixel }
import ./roadside { Prop }

const coats: List<Literal> = [
  "#e8743f", "#f3e9dc", "#27408b", "#c8372d", "#f0b840", "#30343f", "#4d9bff",
]

const flag_colors: List<Literal> = ["#ff7a1a", "#f7f7f2", "#e23d4b"]
const faces: List<Literal> = ["#f0c4a2", "#d49a70", "#8a5a3c"]
const navy: Literal = "#16203a"

pub fn draw_prop(brush: Brush, prop: Prop, breeze: Vector, seconds: F64) {
  // Far things fade into the haze, and near ones get out of the camera's way.
  depth = brush.camera.depth(prop.position)
  brush.pen.global_alpha = min((230.0 - depth) / 130.0, depth - 4.5).clamp(0.0, 1.0)
  match prop.kind {
    :poplar => draw_poplar(brush, prop, breeze, seconds)
    :flag => draw_flag(brush, prop, breeze, seconds)
    :windmill => draw_windmill(brush, brush.camera.project(prop.position), seconds)
    :spectator => draw_spectator(brush, prop, seconds)
    :sign(meters) => draw_sign(brush, brush.camera.project(prop.position), meters)
    :arch(span) => draw_arch(brush, prop.position, span)
  }

  brush.pen.global_alpha = 1.0
}

// A place on a flat cutout that stands at `foot`, in meters.
fn cutout(foot: Pixel, right: F64, up: F64) -> Pixel {
  Pixel { ..foot, x: foot.x + right * foot.scale, y: foot.y - up * foot.scale }
}

fn draw_poplar(brush: Brush, prop: Prop, breeze: Vector, seconds: F64) {
  camera = brush.camera
  height = 5.0 + 1.8 * noise(prop.number, 1)
  bend = breeze * (0.09 + 0.025 * (seconds * 2.3 + F64(prop.number)).sin())
  foot = camera.project(prop.position)
  brush.oval(cutout(foot, 0.6, 0.0), 1.3, 0.3, "rgb(20 50 30 / 0.22)")
  brush.line([foot, cutout(foot, 0.0, 1.6)], 0.2, "#6b5540")
  for (offset, color) in [(0.0, "#2f7245"), (-0.2, "#47904f")] {
    for (share, radius) in [(0.4, 0.85), (0.58, 0.78), (0.75, 0.6), (0.88, 0.38)] {
      middle = camera.project(prop.position + bend * (share * share), up: height * share)
      brush.oval(
        cutout(middle, offset * radius, 0.0),
        radius * (1.0 + offset * 1.5),
        radius * (1.6 + offset),
        color,
      )
    }
  }
}

fn draw_flag(brush: Brush, prop: Prop, breeze: Vector, seconds: F64) {
  camera = brush.camera
  brush.line(
    [camera.project(prop.position), camera.project(prop.position, up: 3.0)],
    0.06,
    "#e9ecef",
  )
  var top = List<Pixel>(), bottom = List<Pixel>()
  for i in 0..=8 {
    share = F64(i) / 8.0
    ripple = (share * 7.0 - seconds * 11.0 + F64(prop.number)).sin() * share
    point = prop.position + breeze * (0.27 * share) + breeze.to_right() * (0.02 * ripple)
    top.push(camera.project(point, up: 3.0 - 0.3 * share + 0.07 * ripple))
    bottom.push(camera.project(point, up: 2.3 + 0.36 * share + 0.07 * ripple))
  }

  brush.polygon(top + bottom.reversed(), pick(flag_colors, noise(prop.number, 1)))
}

fn draw_windmill(brush: Brush, foot: Pixel, seconds: F64) {
  brush.oval(foot, 4.4, 0.8, "#5f9a4b")
  brush.polygon(
    [
      cutout(foot, -2.5, 0.0),
      cutout(foot, 2.5, 0.0),
      cutout(foot, 1.3, 7.5),
      cutout(foot, -1.3, 7.5),
    ],
    "#8a5843",
  )
  brush.polygon(
    [
      cutout(foot, 0.9, 0.0),
      cutout(foot, 2.5, 0.0),
      cutout(foot, 1.3, 7.5),
      cutout(foot, 0.5, 7.5),
    ],
    "#6f4535",
  )
  brush.oval(cutout(foot, 0.0, 7.6), 1.55, 1.2, "#3b4350")
  brush.line([cutout(foot, -0.5, 0.5), cutout(foot, -0.5, 1.3)], 0.9, "#f3e9dc")
  hub = cutout(foot, 0.0, 7.7)
  for sail in 0..4 {
    out = Vector.toward(seconds * 1.1 + F64(sail) * pi / 2.0)
    cloth = [
      out * 1.3,
      out * 6.0,
      out * 6.0 + out.to_right() * 1.2,
      out * 1.3 + out.to_right() * 1.0,
    ]
    brush.polygon(cloth.map(corner => cutout(hub, corner.x, corner.y)), "#faf3e6")
    brush.line([hub, cutout(hub, out.x * 6.2, out.y * 6.2)], 0.16, "#3b3029")
  }
}

fn draw_spectator(brush: Brush, prop: Prop, seconds: F64) {
  foot = brush.camera.project(prop.position)
  wave = (seconds * 7.0 + F64(prop.number)).sin()
  coat = pick(coats, noise(prop.number, 1))
  for side in [-1.0, 1.0] {
    brush.line([cutout(foot, side * 0.1, 0.05), cutout(foot, side * 0.08, 0.8)], 0.15, navy)
    hand = if noise(prop.number, 2) < 0.5 { 1.75 + 0.08 * wave } else { 0.85 }
    brush.line(
      [cutout(foot, side * 0.16, 1.28), cutout(foot, side * (0.32 + 0.04 * wave), hand)],
      0.1,
      coat,
    )
  }

  brush.line([cutout(foot, 0.0, 0.9), cutout(foot, 0.0, 1.2)], 0.38, coat)
  brush.oval(cutout(foot, 0.0, 1.52), 0.12, 0.13, pick(faces, noise(prop.number, 3)))
}

fn draw_sign(brush: Brush, foot: Pixel, meters: Int) {
  brush.line([foot, cutout(foot, 0.0, 1.8)], 0.08, navy)
  brush.line([cutout(foot, -0.55, 2.0), cutout(foot, 0.55, 2.0)], 0.8, navy)
  brush.text("{meters} m", foot.x, foot.y - 2.0 * foot.scale, 0.42 * foot.scale, "#ffd21f")
}

fn draw_arch(brush: Brush, middle: Vector, span: Vector) {
  camera = brush.camera
  (left, right) = (middle - span, middle + span)
  for post in [left, right] {
    brush.line([camera.project(post), camera.project(post, up: 4.6)], 0.3, navy)
  }

  banner = [(left, 3.7), (right, 3.7), (right, 4.8), (left, 4.8)]
  brush.polygon(banner.map(((point, up)) => camera.project(point, up: up)), navy)
  (from, to) = (camera.project(left, up: 4.22), camera.project(right, up: 4.22))
  brush.text_on_board("F I N I S H", from, to, 2.0 * span.length(), 0.7, "#ffd21f")
}
