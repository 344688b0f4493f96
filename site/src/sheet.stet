// The paper, which lies in the middle of the desk.
import ./geometry { Bounds, Coordinate }
import ./vector { Vector }

pub const margin_width = 400

pub type HalfLength = Coordinate where it > 0

pub data Sheet { half_width: HalfLength, half_height: HalfLength }

// These are close to A5.
pub const landscape = Sheet { half_width: 4200, half_height: 3000 }
pub const portrait = Sheet { half_width: 3000, half_height: 4200 }

// The part that's at least this far in from every edge.
pub fn Sheet.inset(self, by: Coordinate) -> Bounds {
  Bounds {
    left: by - @half_width,
    top: by - @half_height,
    right: @half_width - by,
    bottom: @half_height - by,
  }
}

pub fn Sheet.has(self, spot: Vector) -> Bool {
  spot.x.abs() <= F64(@half_width) and spot.y.abs() <= F64(@half_height)
}

// The pen stays a little way inside the margin.
pub fn Sheet.nearest_writable(self, spot: Vector) -> Vector {
  area = @inset(margin_width + 150)
  Vector {
    x: spot.x.clamp(F64(area.left), F64(area.right)),
    y: spot.y.clamp(F64(area.top), F64(area.bottom)),
  }
}
