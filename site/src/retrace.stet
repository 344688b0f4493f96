// Ink that lies exactly along earlier ink would be all knots, and could never grow. So the pen puts
// it in a lane to one side, by much less than the nib's width.
import ./geometry { Link, links_of }
import ./rooms { Rooms }
import ./sheet { Sheet }
import ./vector { Vector }

// A second pass takes the near lane, and a third the far one, which is within half a millimeter.
const near_lane = 9.0
const far_lane = 18.0

// Ink that's this close to other ink may touch it, once both are rounded to whole units.
const hair = 1.0

// This is enough to see across the whole sheet.
const sight = 11_000.0

// The same stroke, but with each part that retraces itself or an earlier one moved aside.
pub fn set_aside(stroke: [Vector], earlier: [List<Vector>], sheet: Sheet) -> List<Vector> {
  claim result.size == stroke.size

  // A line that has no way out does better to burst the margin than to be led into a trap.
  rooms = Rooms(sheet, earlier)
  has_way_out = rooms.has_way_out(stroke)
  var ink = earlier.flat_map(spots => links_of(spots.map(spot => spot.rounded())))
  var placed: List<Vector> = stroke, retraced_to = 0, side = 1.0
  for at in 1..stroke.size {
    if at > retraced_to {
      part = retraced_start(stroke[at - 1..], ink)
      retraced_to = at + part.size - 2
      side = open_side(part, ink)
    }

    if at <= retraced_to {
      right = (stroke[min(at + 1, retraced_to)] - stroke[at - 1]).unit().turned()

      // It changes lanes, at the cost of a knot, sooner than be shut out of the sheet.
      if has_way_out and rooms.is_cramped(stroke[at], right * side) { side = -side }
      aside = right * side
      is_taken = is_inked(stroke[at] + aside * near_lane, ink, near_lane / 2.0)
      placed[at] += aside * if is_taken { far_lane } else { near_lane }
    }

    ink.push(Link { from: placed[at - 1].rounded(), to: placed[at].rounded() })
  }

  placed
}

fn is_inked(spot: Vector, ink: [Link], reach: F64) -> Bool {
  ink.any(link => spot.distance_to_segment(Vector.of(link.from), Vector.of(link.to)) <= reach)
}

// The spots as far as they run along the ink, without turning back.
fn retraced_start(spots: [Vector], ink: [Link]) -> [Vector] {
  for at in 1..spots.size {
    (from, to) = (spots[at - 1], spots[at])
    turns_back = at > 1 and (to - from).dot(from - spots[at - 2]) < 0.0
    if turns_back or not [to, from.toward(to, 0.5)].all(spot => is_inked(spot, ink, hair)) {
      return spots[..at]
    }
  }

  spots
}

// The side that faces less ink, as 1 for the right or -1 for the left. On the inside of an O, a
// second pass would be shut in.
fn open_side(part: [Vector], ink: [Link]) -> F64 {
  (right, left) = (links_facing_ink(part, 1.0, ink), links_facing_ink(part, -1.0, ink))

  // In the open, passes that go opposite ways take the same side, so that they needn't cross.
  is_right = if right == left { goes_forward(part) } else { right < left }
  if is_right { 1.0 } else { -1.0 }
}

fn goes_forward(part: [Vector]) -> Bool {
  (first, last) = (part[0].rounded(), part[part.size - 1].rounded())
  (first.x, first.y) < (last.x, last.y)
}

// How many links have ink somewhere straight out to one side, beyond the lanes.
fn links_facing_ink(part: [Vector], side: F64, ink: [Link]) -> Int {
  var count = 0
  for at in 1..part.size {
    spot = part[at].toward(part[at - 1], 0.5)
    way = (part[at] - part[at - 1]).unit().turned() * side
    view = Link {
      from: (spot + way * 2.0 * far_lane).rounded(),
      to: (spot + way * sight).rounded(),
    }

    if ink.any(link => link.meets(view)) { count += 1 }
  }

  count
}
