// A camera that hovers near the road. It always looks level, with the horizon slid up the picture,
// so that riders and trees stay upright however high it is.
import ../rules/vector { Vector, mix }

// Ground that's nearer than this many meters is below the bottom of the picture.
const nearest = 1.5

// How a subject is framed. Lengths are in meters, and places in the picture are shares of its size.
pub data Framing {
  // How far round from straight behind the subject, in radians.
  swing: F64 = 0.0,
  distance: F64,
  altitude: F64,
  horizon: F64,
  subject_x: F64 = 0.5,
  subject_y: F64,
  // How much of the picture's width the road may take up, and how many meters have to fit in that.
  room: F64 = 1.0,
  span: F64 = 8.5,
}

pub fn Framing.toward(self, other: Framing, share: F64) -> Framing {
  Framing {
    swing: mix(@swing, other.swing, share),
    distance: mix(@distance, other.distance, share),
    altitude: mix(@altitude, other.altitude, share),
    horizon: mix(@horizon, other.horizon, share),
    subject_x: mix(@subject_x, other.subject_x, share),
    subject_y: mix(@subject_y, other.subject_y, share),
    room: mix(@room, other.room, share),
    span: mix(@span, other.span, share),
  }
}

// Sizes and places in the picture are in pixels.
pub data Camera {
  eye: Vector,
  altitude: F64,
  heading: F64,
  forward: Vector,
  width: F64,
  height: F64,
  center: F64,
  horizon: F64,
  focal_length: F64,
}

// A place in the picture, and how many pixels a meter is there.
pub data Pixel { x: F64, y: F64, scale: F64 }

// A rectangle in the picture.
pub data Area { left: F64, top: F64, right: F64, bottom: F64 }

pub fn Area.overlaps(self, other: Area) -> Bool {
  @left < other.right and other.left < @right and @top < other.bottom and other.top < @bottom
}

pub fn Camera.on(
  subject: Vector,
  heading: F64,
  framing: Framing,
  width: F64,
  height: F64,
) -> Camera {
  forward = Vector.toward(heading + framing.swing)
  drop = (framing.subject_y - framing.horizon) * height

  // A narrow screen gets a higher and wider view, so that both edges of the road are in it.
  scale = min(drop / framing.altitude, framing.room * width / framing.span)
  Camera {
    eye: subject - forward * framing.distance,
    altitude: drop / scale,
    heading: heading + framing.swing,
    forward,
    width,
    height,
    center: framing.subject_x * width,
    horizon: framing.horizon * height,
    focal_length: scale * framing.distance,
  }
}

pub fn Camera.depth(self, point: Vector) -> F64 { (point - @eye).dot(@forward) }

pub fn Camera.project(self, point: Vector, up: F64 = 0.0) -> Pixel {
  scale = @focal_length / max(@depth(point), nearest)
  Pixel {
    x: @center + (point - @eye).dot(@forward.to_right()) * scale,
    y: @horizon + (@altitude - up) * scale,
    scale,
  }
}

// Slides the picture sideways, as little as it takes to show `radius` meters each side of `point`.
pub fn Camera.keeping_in_view(self, point: Vector, radius: F64) -> Camera {
  pixel = @project(point)
  (left, right) = (pixel.x - radius * pixel.scale, pixel.x + radius * pixel.scale)
  Camera { ..self, center: @center + max(-left, 0.0) - max(right - @width, 0.0) }
}

// Whether anything within `radius` meters of `point` might be in the picture.
pub fn Camera.may_see(self, point: Vector, radius: F64) -> Bool {
  depth = @depth(point) + radius
  sideways = (point - @eye).dot(@forward.to_right()).abs() - radius
  depth > nearest and sideways * @focal_length < depth * max(@center, @width - @center)
}

// A shape on the ground, without any part of it that's behind the camera.
pub fn Camera.outline(self, corners: [Vector]) -> List<Pixel> {
  var pixels = List<Pixel>()
  for i, corner in corners {
    next = corners[(i + 1) % corners.size]
    (here, there) = (@depth(corner) - nearest, @depth(next) - nearest)
    if here >= 0.0 { pixels.push(@project(corner)) }
    if (here >= 0.0) != (there >= 0.0) {
      pixels.push(@project(corner + (next - corner) * (here / (here - there))))
    }
  }

  pixels
}
