// A point or a direction on the map, in meters. `x` is east and `y` is north.
pub data Vector { x: F64 = 0.0, y: F64 = 0.0 }
pub Vector is vector

// One meter along `heading`, which is in radians clockwise from north.
pub fn Vector.toward(heading: F64) -> Vector { Vector { x: heading.sin(), y: heading.cos() } }

pub fn Vector.to_right(self) -> Vector { Vector { x: @y, y: -@x } }
pub fn Vector.dot(self, other: Vector) -> F64 { @x * other.x + @y * other.y }
pub fn Vector.length(self) -> F64 { @dot(self).sqrt() }

pub fn mix(from: F64, to: F64, share: F64) -> F64 { from + (to - from) * share }
