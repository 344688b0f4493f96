// Ink that lies exactly along earlier ink would be all knots, and could never grow. So the pen puts
// it in a lane to one side, by much less than the nib's width.
import ./geometry { Link }
import ./regions { Neighbor, Regions }
import ./sheet { Sheet }
import ./vector { Vector }

// A second pass takes the near lane, and a third the far one, which is within half a millimeter.
const near_lane = 9.0
const far_lane = 18.0

// Ink that's this close to other ink may touch it, once both are rounded to whole units.
const hair = 1.0

// This is enough to see across the whole sheet.
const sight = 11_000.0

table Side | sign: F64 {
  left     | -1.0
  right    | 1.0
}

// The same stroke, but with each part that retraces itself or an earlier one moved aside.
pub fn set_aside(stroke: [Vector], earlier: [List<Vector>], sheet: Sheet) -> List<Vector> {
  claim result.size == stroke.size

  regions = Regions(sheet, earlier)
  has_way_out = regions.has_way_out(stroke)
  var ink = copy regions.walls, placed: List<Vector> = stroke

  // This has a way for each spot that's left of the retraced part, and is empty on fresh paper.
  var ways = Deque<Vector>()
  for at in 1..stroke.size {
    if ways.is_empty() {
      part = retraced_start(stroke[at - 1..], ink)
      ways = ways_aside(part, ink, regions, has_way_out)
    }

    if ways.pop_front() is some(aside) { placed[at] = in_free_lane(stroke[at], aside, ink) }
    ink.push(Link { from: placed[at - 1].rounded(), to: placed[at].rounded() })
  }

  placed
}

// The spots as far as they run along the ink, without turning back.
fn retraced_start(spots: [Vector], ink: [Link]) -> [Vector] {
  for at in 1..spots.size {
    (from, to) = (spots[at - 1], spots[at])
    turns_back = at > 1 and (to - from).dot(from - spots[at - 2]) < 0.0
    if turns_back or not [to, from.toward(to, 0.5)].all(spot => is_inked(spot, ink, hair)) {
      return spots[..at]
    }
  }

  spots
}

// Which way each spot of a retraced part moves, after its first. The first of these rules that has
// an answer gives the side:
// 1. The side with more space right there. A change of sides costs a knot, which is better than
//    being shut out of the sheet. But a stroke with no way out does better to burst the margin than
//    to be led into a trap, so it skips this rule.
// 2. The side that the spot before it took, which saves that knot.
// 3. The side on which the whole part faces less ink. Inside an O, a second pass would be shut in.
// 4. The same side of the paper for passes that go opposite ways, so that they needn't cross.
fn ways_aside(part: [Vector], ink: [Link], regions: Regions, has_way_out: Bool) -> Deque<Vector> {
  var ways = Deque<Vector>(), side_before: Side? = none
  for at in 1..part.size {
    right = (part[min(at + 1, part.size - 1)] - part[at - 1]).unit().turned()
    with_more_space = if has_way_out {
      side_with_more_space(regions.neighbor(part[at], -right), regions.neighbor(part[at], right))
    } else {
      none
    }

    side = with_more_space
      else side_before
      else side_facing_less_ink(part, ink)
      else side_by_direction(part)
    ways.push_back(right * side.sign)
    side_before = side
  }

  ways
}

// Anything is better than being squeezed against the margin. The space beyond other ink is unknown.
fn side_with_more_space(left: Neighbor, right: Neighbor) -> Side? {
  match (left, right) {
    (:margin, :margin) => none
    (:margin, _) => :right
    (_, :margin) => :left
    (:region(a), :region(b)) if a.area < b.area => :right
    (:region(a), :region(b)) if a.area > b.area => :left
    else => none
  }
}

fn side_facing_less_ink(part: [Vector], ink: [Link]) -> Side? {
  (left, right) = (links_facing_ink(part, :left, ink), links_facing_ink(part, :right, ink))
  if left == right { none } else if left < right { :left } else { :right }
}

// How many links have ink somewhere straight out to one side, beyond the lanes.
fn links_facing_ink(part: [Vector], side: Side, ink: [Link]) -> Int {
  var count = 0
  for at in 1..part.size {
    spot = part[at].toward(part[at - 1], 0.5)
    way = (part[at] - part[at - 1]).unit().turned() * side.sign
    view = Link {
      from: (spot + way * 2.0 * far_lane).rounded(),
      to: (spot + way * sight).rounded(),
    }

    if ink.any(link => link.meets(view)) { count += 1 }
  }

  count
}

fn side_by_direction(part: [Vector]) -> Side {
  (first, last) = (part[0].rounded(), part[part.size - 1].rounded())
  if (first.x, first.y) < (last.x, last.y) { :right } else { :left }
}

fn in_free_lane(spot: Vector, aside: Vector, ink: [Link]) -> Vector {
  is_near_lane_taken = is_inked(spot + aside * near_lane, ink, near_lane / 2.0)
  spot + aside * if is_near_lane_taken { far_lane } else { near_lane }
}

fn is_inked(spot: Vector, ink: [Link], reach: F64) -> Bool {
  ink.any(link => spot.distance_to_segment(Vector.of(link.from), Vector.of(link.to)) <= reach)
}
