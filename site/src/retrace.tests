import ./doodle { Doodle }
import ./flourish { ticks_per_second }
import ./samples { count_crossings, living, spot, written }
import ./vector { Vector }

// One press of an arrow key moves the pen this far.
const step = 120.0

// Where the pen is after each step of these moves, which are counted in steps across and down.
fn stepped(moves: [(Int, Int)]) -> List<Vector> {
  var spots = [Vector {}].list()
  for (across, down) in moves {
    for _ in 0..max(across.abs(), down.abs()) {
      spots.push(spots[spots.size - 1] + spot(F64(across), F64(down)).unit() * step)
    }
  }

  spots
}

// It has to pass 1 m within 30 seconds, with no new crossing, and never be called shut in.
fn expect_to_run_away(strokes: [List<Vector>], seed: Int) {
  var doodle = Doodle(written(strokes), seed)
  doodle.flick(0.8)
  crossings = count_crossings(living(doodle))
  for _ in 0..30 * ticks_per_second {
    if living(doodle).beads.size > 501 { break }
    doodle.tick()
    expect not doodle.growth.is_shut_in()
  }

  expect living(doodle).beads.size > 501 and count_crossings(living(doodle)) == crossings
}

const stem = stepped([(0, 15)])

const retraced_letters: List<List<List<Vector>>> = [
  [stepped([(0, 15), (0, -15)])],
  [stepped([(15, 0), (-15, 0), (15, 0)])],
  [stem, stepped([(-8, 0), (16, 0), (-8, 0)])],
  [stem, stem],
]

test "a retraced I, dash or T runs away, and so does a stroke that's over an earlier one" {
  set_time_limit(2m)
  expect_to_run_away(retraced_letters[each(0..4)], each(1, 2, 3))
}

type Shape = dash | hook | box
type Way = Int where 0 <= it < 16
type SideLength = Int where 4 <= it <= 9

// The pen goes over the shape again without being lifted, or in a new stroke from either end.
type Pass = straight_back | from_the_start | from_the_end

fn retraced(shape: Shape, way: Way, side: SideLength, passes: [Pass]) -> List<List<Vector>> {
  // The ink cuts a corner differently each way, and takes four steps to be back on its track.
  leg = side + 1
  corners: List<(Int, Int)> = match shape {
    :dash => [(side, 0)]
    :hook => [(leg, 0), (0, leg)]
    :box => [(leg, 0), (0, leg), (-leg, 0), (0, -leg)]
  }

  turn = (F64(way) * 22.5).to_radians()
  across = spot(turn.cos(), turn.sin())
  track = stepped(corners).map(at => across * at.x + across.turned() * at.y)
  var strokes = [copy track].list(), last = copy track
  for pass in passes {
    last = match pass {
      :straight_back => last.reversed()
      :from_the_start => track
      :from_the_end => track.reversed()
    }

    if pass == :straight_back { strokes[strokes.size - 1].extend(last) } else { strokes.push(last) }
  }

  strokes
}

test "whatever is written two or three times over runs away, even a closed box" (
  shape: Shape,
  way: Way,
  side: SideLength,
  second: Pass,
  third: Pass?,
  seed: u8,
) {
  set_time_limit(5m)
  passes: List<Pass> = if third is some(pass) { [second, pass] } else { [second] }
  expect_to_run_away(retraced(shape, way, side, passes), seed)
}

// Where a pen that set nothing aside would leave a stroke, well inside the margin.
fn plainly_written(corners: [Vector]) -> List<Vector> {
  var spots = [corners[0]].list()
  for corner in corners {
    while spots.last() is some(last) and last.distance(corner) >= 80.0 {
      spots.push(last + (corner - last).unit() * 80.0)
    }
  }

  for _ in 0..2 {
    spots = List.filled_by(spots.size, at => {
      is_end = at == 0 or at == spots.size - 1
      if is_end { spots[at] } else { (spots[at - 1] + spots[at] * 2.0 + spots[at + 1]) / 4.0 }
    })
  }

  spots
}

// No point is more than half a millimeter aside, and any that's moved at all was on earlier ink.
fn expect_to_lie_as_written(strokes: [List<Vector>]) {
  var ink = List<(Vector, Vector)>()
  for number, stroke in written(strokes).strokes {
    plain = plainly_written(strokes[number])
    expect stroke.size == plain.size and stroke[0] == plain[0]
    for at in 1..stroke.size {
      expect Vector.of(stroke[at].rounded()).distance(Vector.of(plain[at].rounded())) <= 20.0
      if stroke[at].distance(plain[at]) > 1e-6 {
        expect ink.any(((from, to)) => plain[at].distance_to_segment(from, to) < 2.0)
      }

      ink.push((stroke[at - 1], stroke[at]))
    }
  }
}

test "the retraced letters lie within half a millimeter of where they were written" {
  expect_to_lie_as_written(retraced_letters[each(0..4)])
}

// The corners are on a coarse grid, so strokes often retrace themselves and each other.
type Notch = Int where -2 <= it <= 2

test "only ink that's on earlier ink is set aside, and never far" (
  scribbles: [[(Notch, Notch); 4]; 3],
) {
  spacing = each(85.0, 240.0, 700.0)
  expect_to_lie_as_written(
    scribbles.map(corners => corners.map(((x, y)) => spot(F64(x), F64(y)) * spacing))
  )
}

test "a stroke that crosses another, ends on it or runs close beside it stays as it's written" {
  other = each(
    [spot(-800, 800), spot(800, 800)],
    [spot(-800, 800), spot(0, 800)],
    [spot(-80, 0), spot(80, 1800)],
    [spot(3, 0), spot(3, 1800)],
  )

  expect written([stem, other]).strokes[1] == written([other]).strokes[0]
}

test "a retraced letter that's woken but not flicked stays where it is" {
  var doodle = Doodle(written(retraced_letters[each(0..4)]), 1)
  doodle.wake()
  points = copy living(doodle).line.points
  for _ in 0..5 * ticks_per_second { doodle.tick() }
  for at, point in living(doodle).line.points { expect point.squared_distance(points[at]) <= 2 }
}
