// A rider on a bicycle, built from thick strokes in three dimensions so that it works from any
// side.
import math { pi, tau }
import ../rules/vector { Vector }
import ./brush { Brush }
import ./camera { Area, Camera, Pixel }

pub data Cyclist {
  position: Vector,
  heading: F64,
  // In meters to the right, for each meter up.
  lean: F64,
  crank_angle: F64,
  is_standing: Bool,
  jersey: Literal,
  skin: Literal,
}

// Meters ahead of the pedals, to their right, and above the road.
data Joint { ahead: F64, right: F64 = 0.0, up: F64 }
data Part { joints: List<Joint>, thickness: F64, color: Literal }

const carbon: Literal = "#171b24"

fn part(take joints: List<Joint>, thickness: F64, color: Literal) -> Part {
  Part { joints, thickness, color }
}

fn at(ahead: F64, right: F64, up: F64) -> Joint { Joint { ahead, right, up } }

pub fn draw_cyclist(brush: Brush, cyclist: Cyclist) {
  forward = Vector.toward(cyclist.heading)
  camera = brush.camera

  // The camera, in the same terms as the joints, which says what's in front of what.
  to_eye = camera.eye - cyclist.position
  eye = at(to_eye.dot(forward), to_eye.dot(forward.to_right()), camera.altitude)
  for piece in (bicycle(cyclist) + body(cyclist)).sorted_by(it => nearness(it, eye)) {
    brush.line(pixels_of(piece, cyclist, forward, camera), piece.thickness, piece.color)
  }
}

fn pixels_of(piece: Part, cyclist: Cyclist, forward: Vector, camera: Camera) -> List<Pixel> {
  piece.joints.map(joint => {
    sideways = forward.to_right() * (joint.right + joint.up * cyclist.lean)
    camera.project(cyclist.position + forward * joint.ahead + sideways, up: joint.up)
  })
}

// The part of the picture that `draw_cyclist` paints in.
pub fn cyclist_area(camera: Camera, cyclist: Cyclist) -> Area {
  forward = Vector.toward(cyclist.heading)
  foot = camera.project(cyclist.position)
  var area = Area { left: foot.x, top: foot.y, right: foot.x, bottom: foot.y }
  for piece in bicycle(cyclist) + body(cyclist) {
    pixels = pixels_of(piece, cyclist, forward, camera)
    reach = piece.thickness / 2.0 * pixels[0].scale
    for pixel in pixels {
      area = Area {
        left: min(area.left, pixel.x - reach),
        top: min(area.top, pixel.y - reach),
        right: max(area.right, pixel.x + reach),
        bottom: max(area.bottom, pixel.y + reach),
      }
    }
  }

  area
}

fn nearness(piece: Part, eye: Joint) -> F64 {
  piece.joints.sum(it => it.ahead * eye.ahead + it.right * eye.right + it.up * eye.up)
    / F64(piece.joints.size)
}

fn wheel(ahead: F64) -> Part {
  rim = List.filled_by(17, i => {
    angle = F64(i) * tau / 16.0
    at(ahead + 0.31 * angle.cos(), 0.0, 0.34 + 0.31 * angle.sin())
  })

  part(rim, 0.065, carbon)
}

fn bicycle(cyclist: Cyclist) -> List<Part> {
  (hub, pedals, seat, stem) =
    (at(-0.45, 0.0, 0.34), at(0.0, 0.0, 0.28), at(-0.18, 0.0, 0.8), at(0.42, 0.0, 0.84))
  bars: List<Joint> = [
    at(0.62, -0.21, 0.86), at(0.5, -0.21, 0.9), at(0.5, 0.21, 0.9), at(0.62, 0.21, 0.86),
  ]
  [
    wheel(-0.45),
    wheel(0.56),
    part([seat, hub, pedals, seat, stem, pedals], 0.045, cyclist.jersey),
    part([stem, at(0.56, 0.0, 0.34)], 0.045, cyclist.jersey),
    part(bars, 0.045, carbon),
  ]
}

fn body(cyclist: Cyclist) -> List<Part> {
  hips = if cyclist.is_standing { at(-0.06, 0.0, 1.1) } else { at(-0.2, 0.0, 1.0) }
  chest = at(hips.ahead + 0.48, 0.0, 1.22)
  head = at(chest.ahead + 0.24, 0.0, 1.33)
  torso: List<Part> = [
    part([at(hips.ahead, -0.05, hips.up), at(hips.ahead, 0.05, hips.up)], 0.25, carbon),
    part(
      [at(hips.ahead + 0.1, 0.0, hips.up + 0.1), at(chest.ahead - 0.18, 0.0, 1.22), chest],
      0.32,
      cyclist.jersey,
    ),
    part([head, at(head.ahead + 0.02, 0.0, 1.29)], 0.18, cyclist.skin),
    part([at(head.ahead - 0.06, 0.0, 1.41), at(head.ahead + 0.04, 0.0, 1.39)], 0.2, "#f7f7f2"),
  ]
  torso + limbs(cyclist, hips, chest, -1.0) + limbs(cyclist, hips, chest, 1.0)
}

// The arm and the leg on one side, which is -1 for the left and 1 for the right.
fn limbs(cyclist: Cyclist, hips: Joint, chest: Joint, side: F64) -> List<Part> {
  angle = cyclist.crank_angle + side * pi / 2.0
  foot = at(0.17 * angle.sin(), side * 0.14, 0.31 + 0.17 * angle.cos())
  knee = at(0.14 + 0.06 * angle.cos() + 0.05 * angle.sin(), side * 0.17, foot.up + 0.4)
  shoulder = at(chest.ahead, side * 0.16, chest.up)
  elbow = at(chest.ahead + 0.06, side * 0.25, 1.0)
  [
    part([at(hips.ahead, side * 0.1, hips.up), knee], 0.16, carbon),
    part([knee, foot], 0.11, cyclist.skin),
    part([foot, at(foot.ahead + 0.12, foot.right, foot.up - 0.03)], 0.09, "#f7f7f2"),
    part([shoulder, at(elbow.ahead - 0.02, side * 0.22, 1.1)], 0.13, cyclist.jersey),
    part([elbow, at(0.6, side * 0.21, 0.9)], 0.085, cyclist.skin),
  ]
}

pub fn draw_shadow(brush: Brush, cyclist: Cyclist) {
  forward = Vector.toward(cyclist.heading)
  outline = List.filled_by(12, i => {
    angle = F64(i) * tau / 12.0
    cyclist.position
      + forward * (0.9 * angle.cos())
      + forward.to_right() * (0.26 * angle.sin() + 0.08)
  })

  brush.ground([outline], "rgb(15 20 35 / 0.3)")
}
