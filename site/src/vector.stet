import ./geometry { Point, farthest }

// A position, a velocity or a force, with y pointing down.
pub data Vector { x: F64 = 0.0, y: F64 = 0.0 }
pub Vector is vector

pub fn Vector.of(point: Point) -> Vector { Vector { x: F64(point.x), y: F64(point.y) } }

pub fn Vector.rounded(self) -> Point {
  Point {
    x: @x.round().to_int_clamped(-farthest, farthest),
    y: @y.round().to_int_clamped(-farthest, farthest),
  }
}

pub fn Vector.dot(self, other: Vector) -> F64 { @x * other.x + @y * other.y }
pub fn Vector.cross(self, other: Vector) -> F64 { @x * other.y - @y * other.x }
pub fn Vector.length(self) -> F64 { (@x * @x + @y * @y).sqrt() }
pub fn Vector.degrees(self) -> F64 { @y.atan2(@x).to_degrees() }
pub fn Vector.distance(self, other: Vector) -> F64 { (self - other).length() }

// A quarter turn clockwise.
pub fn Vector.turned(self) -> Vector { Vector { x: -@y, y: @x } }

pub fn Vector.toward(self, other: Vector, share: F64) -> Vector { self + (other - self) * share }

pub fn Vector.distance_to_segment(self, from: Vector, to: Vector) -> F64 {
  span = to - from
  share = (self - from).dot(span) / max(span.dot(span), 1.0)
  @distance(from.toward(to, share.clamp(0.0, 1.0)))
}

// The same direction at a length of one. Zero has no direction, and stays zero.
pub fn Vector.unit(self) -> Vector { self / max(@length(), 1e-9) }

pub fn Vector.limited_to(self, most: F64) -> Vector {
  if @dot(self) <= most * most { self } else { self * (most / @length()) }
}
