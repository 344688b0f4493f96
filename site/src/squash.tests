import ./alphabet { Letter }
import ./doodle { Doodle, living }
import ./sheet
import ./sketch { spot }

fn run(edit doodle: Doodle, ticks: Int) {
  for _ in 0..ticks { doodle.tick() }
}

fn full_grown(letter: Letter) -> Doodle {
  var doodle = Doodle(letter.written_on(sheet.landscape), 1)
  doodle.flick(0.8)
  while doodle.growth.is_running { doodle.tick() }
  run(edit doodle, 200)
  doodle
}

// Whether any strand that has grown lies within the nib's width of another.
fn has_blot(flourish: Flourish) -> Bool {
  points = flourish.line.points
  for at, point in points {
    if flourish.beads[at].home is not none { continue }
    if points[..max(at - 5, 0)].any(other => other.squared_distance(point) < 104 * 104) {
      return true
    }
  }

  false
}

test "a full-grown letter that's squashed hard comes apart again, with no blot" {
  set_time_limit(10m)
  var doodle = full_grown(:r)
  doodle.press(:squash, spot(0, 0), 200.0)
  doodle.drag(spot(2500, 0))
  run(edit doodle, 160)
  doodle.lift()
  run(edit doodle, 300)
  expect not has_blot(living(doodle))
}
