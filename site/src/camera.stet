// The part of the desk that's in view.
import ./geometry { Bounds }
import ./vector { Vector }

const border = 260.0

pub data Camera { corner: Vector, size: Vector }

pub fn Camera.showing(bounds: Bounds) -> Camera {
  corner = Vector { x: F64(bounds.left) - border, y: F64(bounds.top) - border }
  far_corner = Vector { x: F64(bounds.right) + border, y: F64(bounds.bottom) + border }
  Camera { corner, size: far_corner - corner }
}

// Glides toward a view of these bounds, over about a second.
pub fn Camera.follow(edit self, bounds: Bounds) {
  wanted = Camera.showing(bounds)
  if @corner.distance(wanted.corner) + @size.distance(wanted.size) < 2.0 { return }
  @corner = @corner.toward(wanted.corner, 0.05)
  @size = @size.toward(wanted.size, 0.05)
}

pub fn Camera.nearest_in_view(self, spot: Vector) -> Vector {
  far_corner = @corner + @size
  Vector { x: spot.x.clamp(@corner.x, far_corner.x), y: spot.y.clamp(@corner.y, far_corner.y) }
}

pub fn Camera.view_box(self) -> Text {
  [@corner.x, @corner.y, @size.x, @size.y].map(number => number.to_fixed(1)).join(" ")
}

// The view is as large as will fit in its frame, and is centered there.
pub fn Camera.units_per_pixel(self, frame: Vector) -> F64 {
  max(@size.x / max(frame.x, 1.0), @size.y / max(frame.y, 1.0))
}

pub fn Camera.spot_under(self, pixel: Vector, frame: Vector) -> Vector {
  @corner + @size / 2.0 + (pixel - frame / 2.0) * @units_per_pixel(frame)
}

test "a pixel is found on the desk, in a frame that's too wide or too tall" {
  camera = Camera { corner: Vector { x: -100.0, y: -50.0 }, size: Vector { x: 400.0, y: 200.0 } }
  expect camera.spot_under(Vector { x: 100.0 }, Vector { x: 400.0, y: 100.0 }) == camera.corner
  expect camera.spot_under(Vector { y: 100.0 }, Vector { x: 200.0, y: 300.0 }) == camera.corner
}
