// The few strokes that the whole scene is painted with.
import browser
import math { tau }
import ../rules/vector { Vector }
import ./camera { Camera, Pixel }

pub data Brush { pen: CanvasRenderingContext2D, camera: Camera }

// A number from 0 to 1 that looks random, and is the same each time for the same arguments.
pub fn noise(a: Int, b: Int) -> F64 {
  ((F64(a) * 12.9898 + F64(b) * 78.233).sin() * 43758.5453).floor_mod(1.0)
}

pub fn pick(choices: [Literal], share: F64) -> Literal {
  choices[(share * F64(choices.size)).to_int_clamped(0, choices.size - 1)]
}

pub fn Brush.trace(self, pixels: [Pixel]) {
  for i, pixel in pixels {
    if i == 0 { @pen.move_to(pixel.x, pixel.y) } else { @pen.line_to(pixel.x, pixel.y) }
  }
}

pub fn Brush.polygon(self, pixels: [Pixel], color: Str) {
  @pen.begin_path()
  @trace(pixels)
  @pen.fill_style = color
  @pen.fill()
}

// Fills several shapes that lie flat on the ground.
pub fn Brush.ground(self, shapes: [List<Vector>], color: Str) {
  @pen.begin_path()
  for corners in shapes { @trace(@camera.outline(corners)) }
  @pen.fill_style = color
  @pen.fill()
}

// `thickness` is in meters.
pub fn Brush.line(self, pixels: [Pixel], thickness: F64, color: Str) {
  first = pixels.first() else return
  @pen.begin_path()
  @trace(pixels)
  @pen.line_width = thickness * first.scale
  @pen.stroke_style = color
  @pen.stroke()
}

// The radii are in meters.
pub fn Brush.oval(self, center: Pixel, across: F64, down: F64, color: Str) {
  @pen.begin_path()
  @pen.ellipse(center.x, center.y, across * center.scale, down * center.scale, 0, 0, tau)
  @pen.fill_style = color
  @pen.fill()
}

// `size` is in pixels.
pub fn Brush.text(self, words: Str, x: F64, y: F64, size: F64, color: Str) {
  @set_font(size)
  @pen.fill_style = color
  @pen.fill_text(words, x, y)
}

// Writes on an upright board that's `length` meters long, and whose ends are at `a` and `b`. The
// letters turn with the board, and are sized for its far end, so they can't hang over an edge.
// `size` is in meters.
pub fn Brush.text_on_board(
  self,
  words: Str,
  a: Pixel,
  b: Pixel,
  length: F64,
  size: F64,
  color: Str,
) {
  (left, right) = if a.x <= b.x { (a, b) } else { (b, a) }
  centimeters = length * 100.0
  @pen.save()
  @pen.transform(
    (right.x - left.x) / centimeters,
    (right.y - left.y) / centimeters,
    0,
    min(a.scale, b.scale) / 100.0,
    left.x,
    left.y,
  )
  @set_font(size * 100.0)
  @pen.fill_style = color
  @pen.fill_text(words, centimeters / 2.0, 0, max_width: centimeters * 0.9)
  @pen.restore()
}

pub fn Brush.set_font(self, size: F64) {
  @pen.font = "700 {size.to_fixed(1)}px system-ui, sans-serif"
  @pen.text_align = :center
  @pen.text_baseline = :middle
}
