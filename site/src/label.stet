// The shape of "flick me", which is a pill on the end of a string. It's measured from the tail.
import ./camera { Camera }
import ./vector { Vector }

pub const pill_radius = 180.0

// The middles of the pill's two ends are this far to each side of its own.
pub const pill_reach = 380.0

// This is half the width of the line that they're drawn with.
const edge = 10.0

pub data Label { pill: Vector, string_start: Vector, string_end: Vector }

// It hangs down and to the left, and turns the other way wherever that would take it out of view.
pub fn Label.hung_from(tail: Vector, camera: Camera) -> Label {
  (aside, below) = (1420.0, 510.0)
  fits_left = tail.x - aside - pill_reach - pill_radius - edge >= camera.corner.x
  fits_below = tail.y + below + pill_radius + edge <= camera.corner.y + camera.size.y
  across = if fits_left { -1.0 } else { 1.0 }
  down = if fits_below { 1.0 } else { -1.0 }
  Label {
    pill: Vector { x: aside * across, y: below * down },
    string_start: Vector { x: 170.0 * across, y: 85.0 * down },
    string_end: Vector { x: 900.0 * across, y: 450.0 * down },
  }
}

pub fn Label.covers(self, spot: Vector) -> Bool {
  to_end = Vector { x: pill_reach }
  spot.distance_to_segment(@pill - to_end, @pill + to_end) <= pill_radius + edge
    or spot.distance_to_segment(@string_start, @string_end) <= edge
}
