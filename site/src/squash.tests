import ./alphabet { Letter }
import ./doodle { Doodle }
import ./samples { full_grown, living, run, spot }

// Whether any strand that has grown lies within the nib's width of another.
fn has_blot(flourish: Flourish) -> Bool {
  points = flourish.line.points
  for at, point in points {
    if flourish.beads[at].home is not none { continue }
    if points[..max(at - 5, 0)].any(other => other.squared_distance(point) < 104 * 104) {
      return true
    }
  }

  false
}

fn depth(doodle: Doodle, direction: Vector) -> F64 {
  depths = living(doodle).beads.map(bead => bead.at.dot(direction))
  (depths.max() else 0.0) - (depths.min() else 0.0)
}

test "a full-grown letter gives way to a hard squash from any side, and comes apart with no blot" {
  set_time_limit(10m)
  grown = full_grown(each(Letter.r, Letter.t))
  for direction in [spot(1, 0), spot(0, 1), spot(1, 1), spot(1, -1)] {
    var doodle = copy grown
    doodle.press(:squash, spot(0, 0), 200.0)
    doodle.drag(direction * 2500.0)
    run(edit doodle, 160)
    expect depth(doodle, direction) < 0.8 * depth(grown, direction)
    doodle.lift()
    run(edit doodle, 300)
    expect not has_blot(living(doodle))
  }
}
