import ./doodle { Doodle, living }
import ./flourish { ticks_per_second }
import ./growth { count_crossings }
import ./sketch { spot, written }
import ./vector { Vector }

// One press of an arrow key moves the pen this far.
const step = 120.0

// Where the pen is after each step of these moves, which are counted in steps across and down.
fn stepped(moves: [(Int, Int)]) -> List<Vector> {
  var spots = [Vector {}].list()
  for (across, down) in moves {
    for _ in 0..max(across.abs(), down.abs()) {
      spots.push(spots[spots.size - 1] + spot(F64(across), F64(down)).unit() * step)
    }
  }

  spots
}

// It has to pass 1 m within 30 seconds, with no new crossing, and never be called shut in.
fn expect_to_run_away(strokes: [List<Vector>], seed: Int) {
  var doodle = Doodle(written(strokes), seed)
  doodle.flick(0.8)
  crossings = count_crossings(living(doodle))
  for _ in 0..30 * ticks_per_second {
    if living(doodle).beads.size > 501 { break }
    doodle.tick()
    expect not doodle.growth.is_shut_in()
  }

  expect living(doodle).beads.size > 501 and count_crossings(living(doodle)) == crossings
}

const stem = stepped([(0, 15)])

const retraced_letters: List<List<List<Vector>>> = [
  [stepped([(0, 15), (0, -15)])],
  [stepped([(15, 0), (-15, 0), (15, 0)])],
  [stem, stepped([(-8, 0), (16, 0), (-8, 0)])],
  [stem, stem],
]

test "a retraced I, dash or T runs away, and so does a stroke that's over an earlier one" {
  set_time_limit(2m)
  expect_to_run_away(retraced_letters[each(0..4)], each(1, 2, 3))
}

type Shape = dash | hook | box
type Way = Int where 0 <= it < 16
type Side = Int where 4 <= it <= 9

// The pen goes over the shape again without being lifted, or in a new stroke from either end.
type Pass = straight_back | from_the_start | from_the_end

fn retraced(shape: Shape, way: Way, side: Side, passes: [Pass]) -> List<List<Vector>> {
  corners: List<(Int, Int)> = match shape {
    :dash => [(side, 0)]
    :hook => [(side, 0), (0, side)]
    :box => [(side, 0), (0, side), (-side, 0), (0, -side)]
  }

  turn = (F64(way) * 22.5).to_radians()
  across = spot(turn.cos(), turn.sin())
  track = stepped(corners).map(at => across * at.x + across.turned() * at.y)
  var strokes = [copy track].list(), last = copy track
  for pass in passes {
    last = match pass {
      :straight_back => last.reversed()
      :from_the_start => track
      :from_the_end => track.reversed()
    }

    if pass == :straight_back { strokes[strokes.size - 1].extend(last) } else { strokes.push(last) }
  }

  strokes
}

test "whatever is written two or three times over runs away, even a closed box" (
  shape: Shape,
  way: Way,
  side: Side,
  second: Pass,
  third: Pass?,
  seed: u8,
) {
  set_time_limit(5m)
  passes: List<Pass> = if third is some(pass) { [second, pass] } else { [second] }
  expect_to_run_away(retraced(shape, way, side, passes), seed)
}
