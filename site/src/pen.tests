import ./calligraphy { dry_paths, later_paths, spots_on }
import ./doodle { grown_to }
import ./geometry { link }
import ./samples { count_crossings, living, spot, written }
import ./session { Command }
import ./sheet
import ./studio { Studio, line_of, studio_with_dash }

// A living line of 20 links, from (-800, 0) to (800, 0).
fn dash() -> Sketch { written([[spot(-800, 0), spot(810, 0)]]) }

fn woken(initial: Sketch) -> Flourish { Flourish.of(initial) else panic("nothing came alive") }

// Writes a stroke beside a living line. Returns false if the pen can't be put down.
fn write(corners: [Vector], take initial: Sketch, edit flourish: Flourish) -> Bool {
  var line: Flourish? = copy flourish
  var nib = put_down(corners[0], edit initial, edit line) else return false
  for corner in corners { nib.draw_to(corner, edit initial, edit line) }
  flourish = line else panic("the line is gone")
  true
}

fn ink_from(corners: [Vector]) -> List<Link> {
  var flourish = woken(dash())
  _ = write(corners, dash(), edit flourish)
  flourish.later_ink()
}

test "a stroke is a dot and then a link for each 2 mm, and a tap is only the dot" {
  dot = link(0, 500, 0, 500)
  expect ink_from([spot(0, 500)]) == [dot]
  expect ink_from([spot(0, 500), spot(0, 690)]) == [dot, link(0, 500, 0, 580), link(0, 580, 0, 660)]
}

test "a stroke is drawn as it would have been if it were part of the initial" {
  corners = [spot(0, 500), spot(300, 1500), spot(600, 500), spot(1400, 520)].list()
  later = spots_on(later_paths(ink_from(corners))[0])
  initial = spots_on(dry_paths(written([corners]), is_alive: false)[0])
  expect later.size == initial.size
  for at in 0..later.size { expect later[at].distance(initial[at]) < 3.0 }
}

test "it writes nothing from the desk, and stays inside the margin" {
  expect ink_from([spot(4300, 0), spot(3000, 0)]) == []
  expect ink_from([spot(4100, 2900)]) == [link(3650, 2450, 3650, 2450)]
  expect ink_from([spot(3490, 0), spot(9000, 0)]).last() == link(3570, 0, 3650, 0)
}

test "it skips over the living line, and goes on from the other side" {
  expect ink_from([spot(0, -120), spot(0, 120)])
    == [link(0, -120, 0, -120), link(0, -120, 0, -40), link(0, 40, 0, 40), link(0, 40, 0, 120)]
  expect ink_from([spot(0, -99), spot(0, 70)]) == [link(0, -99, 0, -99), link(0, 61, 0, 61)]
}

type Degrees = Int where 0 <= it < 360

test "a tap on the living line makes a dot just beside it, whichever way the line runs" (
  degrees: Degrees,
) {
  way = spot(F64(degrees).to_radians().cos(), F64(degrees).to_radians().sin())
  initial = written([[way * -800.0, way * 800.0]])
  var flourish = woken(initial)
  expect write([Vector {}], initial, edit flourish)
  [dot] = flourish.later_ink() else panic("there should be one dot")
  expect Vector.of(dot.to).length() <= 30.0 and Vector.of(dot.to).cross(way).abs() >= 19.0
}

test "the initial and all later writing share 1.6 m of ink" {
  var flourish = woken(dash())
  scribble = List.filled_by(40, i => spot(F64(i % 2) * 3000.0, F64(i) * 50.0 + 200.0))
  expect write(scribble, dash(), edit flourish)
  expect flourish.later_ink().size == 800 - 21 and is_empty(dash(), flourish)
  expect not write([spot(0, -900)], dash(), edit flourish)
}

type Notch = Int where -8 <= it <= 8

test "any scribble through the curls keeps off them, and leaves them free to move" (
  is_burst: Bool,
  corners: [(Notch, Notch); 5],
) {
  set_time_limit(2m)
  doodle = grown_to(if is_burst { 260 } else { 150 })
  var flourish = living(doodle)
  points = copy flourish.line.points
  expect write(
    corners.map(((x, y)) => spot(F64(x) * 200.0, F64(y) * 150.0)),
    doodle.sketch,
    edit flourish,
  )
  expect flourish.line.points == points and not flourish.later_ink().is_empty()
  expect flourish.later_ink().all(ink => ink.to.x.abs() <= 1050 and ink.to.y.abs() <= 650)

  for _ in 0..30 {
    before = copy flourish.line.points
    expect count_crossings(flourish) == 1
    flourish.tick()
    expect flourish.line.points != before
  }
}

test "a moment from the middle of a stroke has just that much of it, and carries on without more" {
  var studio = studio_with_dash()
  half = studio.play([:wake, :press(:pen, spot(0, 900), 250.0), :drag(spot(400, 900))], 30)
  whole = studio.play([:drag(spot(800, 900)), :lift], 30)
  expect whole.dry_paths != half.dry_paths and whole.moments == 2
  expect studio.play([:wind(2)], 1).dry_paths.is_empty()
  expect studio.play([:wind(1)], 1).dry_paths == half.dry_paths

  carried = studio.play([:flick, :drag(spot(400, 2000)), :lift], 30)
  expect carried.dry_paths == half.dry_paths and carried.is_running()
  expect studio.play([:undo], 0).dry_paths == whole.dry_paths
}

test "each moment has the ink that was left then, and an empty pen leaves it wound back" {
  var studio = studio_with_dash()
  scribble = List.filled_by(30, i => Command.drag(spot(F64(i % 2) * 3000.0, 900.0 + F64(i) * 50.0)))
  _ = studio.play([:wake, :press(:pen, spot(0, 900), 250.0)], 0)
  _ = studio.play(scribble, 30)
  tap: List<Command> = [:press(:pen, spot(0, -900), 250.0), :lift]
  emptied = studio.play([:lift, :wind(1)], 1)
  expect emptied.is_pen_empty and emptied.is_wound_back() and studio.play(tap, 1) == emptied

  expect not studio.play([:wind(2)], 1).is_pen_empty
  dotted = studio.play(tap, 1)
  expect dotted.dry_paths.size == 1 and not dotted.is_wound_back() and not dotted.is_pen_empty
}

test "an R that's written through still bursts, reaches 8 m and can be written on, with no new crossing" {
  set_time_limit(10m)
  var studio = Studio(sheet.landscape, 1)
  opening = line_of(studio)
  _ = studio.play([:flick, :press(:pen, spot(-3000, 300), 250.0)], 0)
  for step in 1..=50 {
    _ = studio.play([:drag(spot(F64(step) * 100.0 - 3000.0, 300))], 1)
  }

  written = studio.play([:lift], 0)
  expect written.dry_paths.size > 4 and written.is_running()

  grown = studio.play([], 5000)
  expect grown.stage == :full_grown and grown.has_burst and grown.dry_paths == written.dry_paths
  ink = line_of(studio).later_ink().size
  _ = studio.play([:press(:pen, spot(-3000, -900), 250.0), :drag(spot(9000, -900)), :lift], 60)
  flourish = line_of(studio)
  expect flourish.later_ink().size > ink + 50 and flourish.later_ink().all(link => link.to.x < 3800)
  expect flourish.line.knots == opening.line.knots
  expect count_crossings(flourish) == count_crossings(opening)
}
