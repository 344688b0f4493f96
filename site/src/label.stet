// The shape of "flick me", which is a pill on the end of a string. It's measured from the tail.
import ./vector { Vector }

pub const pill_left = Vector { x: -1800.0, y: 510.0 }
pub const pill_right = Vector { x: -1040.0, y: 510.0 }
pub const pill_radius = 180.0

pub const string_start = Vector { x: -170.0, y: 85.0 }
pub const string_end = Vector { x: -900.0, y: 450.0 }

// This is half the width of the line that they're drawn with.
const edge = 10.0

pub fn covers(spot: Vector) -> Bool {
  spot.distance_to_segment(pill_left, pill_right) <= pill_radius + edge
    or spot.distance_to_segment(string_start, string_end) <= edge
}
