// The sky, and the flat bulb fields that let the wind in.
import browser
import math { tau }
import ../rules/vector { Vector }
import ./brush { Brush, noise, pick }
import ./camera { Pixel }

const field_size = 42.0
const fields_in_sight = 9
const furrow_spacing = 1.5
const furrows_fade_by = 120.0

const tulips: List<Literal> = ["#d9485a", "#ee8fae", "#f0b840", "#9668c4", "#f3e9dc", "#e8743f"]
const crops: List<Literal> = ["#7fb254", "#92bd5c", "#6aa653", "#b9c765", "#86b866"]

pub fn draw_sky(brush: Brush) {
  (pen, camera) = (brush.pen, brush.camera)
  sky = pen.create_linear_gradient(0, 0, 0, camera.horizon)
  sky.add_color_stop(0, "#5fa8dd")
  sky.add_color_stop(1, "#e4f0ee")
  pen.fill_style = sky
  pen.fill_rect(0, 0, camera.width, camera.horizon + 1.0)

  for i in 0..22 {
    center = on_skyline(brush, (F64(i) + noise(i, 1)) * tau / 22.0) else continue
    draw_cloud(brush, Pixel { ..center, y: camera.horizon * (0.2 + 0.55 * noise(i, 2)) }, i)
  }
}

// Where something that's very far off on this bearing meets the horizon, if it's in front.
fn on_skyline(brush: Brush, bearing: F64) -> Pixel? {
  camera = brush.camera
  angle = bearing - camera.heading
  if angle.cos() < 0.3 { return none }
  Pixel {
    x: camera.center + angle.tan() * camera.focal_length,
    y: camera.horizon,
    scale: camera.focal_length / 100.0,
  }
}

fn draw_cloud(brush: Brush, center: Pixel, number: Int) {
  size = 1.0 + noise(number, 3)
  for puff in -2..=2 {
    tall = size * (1.0 - 0.25 * F64(puff.abs())) * (0.7 + 0.5 * noise(number, puff + 9))
    x = center.x + F64(puff) * size * 1.5 * center.scale
    brush.oval(
      Pixel { ..center, x, y: center.y - tall * center.scale * 0.8 },
      size * 1.7,
      tall,
      "#f6fafb",
    )
  }
}

pub fn draw_fields(brush: Brush, seed: Int) {
  camera = brush.camera
  brush.pen.fill_style = "#5f9a4b"
  brush.pen.fill_rect(0, camera.horizon, camera.width, camera.height - camera.horizon)

  column = (camera.eye.x / field_size).floor().to_int_clamped()
  row = (camera.eye.y / field_size).floor().to_int_clamped()
  for x in column - fields_in_sight..=column + fields_in_sight {
    for y in row - fields_in_sight..=row + fields_in_sight {
      center = Vector { x: F64(x) + 0.5, y: F64(y) + 0.5 } * field_size
      if camera.may_see(center, field_size * 0.75) { draw_field(brush, center, x * 131 + y + seed) }
    }
  }
}

fn draw_field(brush: Brush, center: Vector, number: Int) {
  lengthwise = if noise(number, 1) < 0.5 { Vector { x: 1.0 } } else { Vector { y: 1.0 } }
  half = 13.0 * furrow_spacing
  has_tulips = noise(number, 2) < 0.55
  if has_tulips {
    for (bed, from, to) in [(0, -half, -6.0), (1, -6.0, 6.0), (2, 6.0, half)] {
      brush.ground([strip(center, lengthwise, from, to)], pick(tulips, noise(number, 3 + bed)))
    }
  } else {
    brush.ground([strip(center, lengthwise, -half, half)], pick(crops, noise(number, 3)))
  }

  nearness = 1.0 - (center - brush.camera.eye).length() / furrows_fade_by
  if nearness <= 0.0 { return }
  furrows = List.filled_by(27, i => {
    middle = F64(i - 13) * furrow_spacing
    strip(center, lengthwise, middle - 0.28, middle + 0.28)
  })

  strength = min(nearness * 2.0, 1.0) * (if has_tulips { 0.9 } else { 0.25 })
  brush.ground(furrows, "rgb(72 128 66 / {strength})")
}

// A band that runs the length of a field, between two distances from its middle.
fn strip(center: Vector, lengthwise: Vector, from: F64, to: F64) -> List<Vector> {
  (reach, across) = (lengthwise * (field_size / 2.0 - 1.0), lengthwise.to_right())
  [
    center + across * from - reach,
    center + across * from + reach,
    center + across * to + reach,
    center + across * to - reach,
  ]
}

// The haze hides where the fields and the road stop being drawn.
pub fn draw_distance(brush: Brush) {
  (pen, camera) = (brush.pen, brush.camera)
  depth = camera.altitude * camera.focal_length / 45.0
  haze = pen.create_linear_gradient(0, camera.horizon, 0, camera.horizon + depth)
  haze.add_color_stop(0, "rgb(205 224 214)")
  haze.add_color_stop(0.13, "rgb(205 224 214 / 0.9)")
  haze.add_color_stop(0.4, "rgb(205 224 214 / 0.35)")
  haze.add_color_stop(1, "rgb(205 224 214 / 0)")
  pen.fill_style = haze
  pen.fill_rect(0, camera.horizon, camera.width, depth)

  for i in 0..120 {
    wood = on_skyline(brush, (F64(i) + noise(i, 4)) * tau / 120.0) else continue
    brush.oval(wood, 1.0 + 3.0 * noise(i, 5), 0.3 + 0.6 * noise(i, 6), "#aac6bd")
  }
}
