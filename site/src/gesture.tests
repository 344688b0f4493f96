// Stroke and Comb gestures that miss the line, or reach it only later.
import ./doodle { grown_to }
import ./moves { Few, Move, Spot, commands_for, place }
import ./samples { spot }
import ./session { Command }
import ./studio {
  Studio, count_moments, doodle_of, journal_of, likeness, line_of, linger, moments_of, picture_of,
  studio_with, studio_with_dash,
}
import ./unsaved { has_work_to_lose, revision_saved_with }

// A living line with any past, which may leave it running, wound back or with something to redo.
fn studio_after(past: [Move]) -> Studio {
  var studio = studio_with(grown_to(40))
  for move in [Move.flick] + past.filter(move => move != :new_sheet) {
    _ = studio.play(commands_for(move), 12)
  }

  _ = studio.play([:let_go], 0)
  studio
}

// A spot on the desk that's far from any line on a scrap.
fn far_off(at: Spot) -> Vector { place(at) + spot(7000, 0) }

// Where Redo and Undo can take it, and what it shows there.
fn expect_same_history(edit studio: Studio, edit twin: Studio) {
  for command in List.filled(8, Command.redo) + List.filled(9, Command.undo) {
    expect picture_of(studio.play([command], 0)) == picture_of(twin.play([command], 0))
    expect moments_of(studio) == moments_of(twin)
  }
}

test "a stroke or a comb that never touches the line is as if it hadn't been made" (
  past: [Move; 8],
  is_comb: Bool,
  stops: [(Spot, Few); 3],
  is_finished: Bool,
) {
  set_time_limit(5m)
  var studio = studio_after(past), twin = studio_after(past)
  for number, (at, pause) in stops {
    command: Command = if number > 0 {
      :drag(far_off(at))
    } else {
      :press(if is_comb { :comb } else { :stroke }, far_off(at), 250.0)
    }

    (scene, untouched) = (studio.play([command], 10 * pause), twin.play([], 10 * pause))
    expect scene.prop?.at == far_off(at).rounded()
    expect Scene { ..scene, prop: none, is_approaching: false, is_asleep: untouched.is_asleep }
      == untouched
    expect revision_saved_with(scene, none) == revision_saved_with(untouched, none)
  }

  expect studio.play([if is_finished { :lift } else { :let_go }], 30) == twin.play([], 30)
  expect_same_history(edit studio, edit twin)
}

test "a stroke or a comb that reaches the line is one step, wherever it began" (
  past: [Move; 8],
  is_comb: Bool,
  from: Spot,
  pauses: [Few; 3],
  is_finished: Bool,
) {
  set_time_limit(5m)
  var studio = studio_after(past), twin = studio_after(past)
  (before, root) = (copy doodle_of(studio), line_of(studio).beads[0].at)
  pressed = studio.play([:press(if is_comb { :comb } else { :stroke }, far_off(from), 250.0)], 0)
  _ = studio.play([], 10 * pauses[0])
  saved = revision_saved_with(pressed, pressed.revision)
  expect has_work_to_lose(pressed, saved, [:drag(root)])
  _ = studio.play([:drag(root)], 10 * pauses[1])
  _ = studio.play([:drag(far_off(from))], 10 * pauses[2])
  touched = studio.play([if is_finished { :lift } else { :let_go }], 0)
  expect not touched.is_wound_back() and not touched.can_redo
  expect has_work_to_lose(touched, saved, [])

  _ = studio.play([:undo], 0)
  expect likeness(doodle_of(studio)) == likeness(before) and moments_of(studio) == moments_of(twin)
  _ = twin.play([:wind(0)], 0)
  expect picture_of(studio.play([:undo], 0)) == picture_of(twin.play([:undo], 0))
}

test "a tool counts from just within its reach, and Squash from anywhere" {
  var studio = studio_with_dash()
  _ = studio.play([:wake, :flick, :undo], 0)
  (tool, gap, is_step) = each(
    (Tool.stroke, 225.0, true),
    (Tool.stroke, 235.0, false),
    (Tool.comb, 745.0, true),
    (Tool.comb, 755.0, false),
    (Tool.squash, 9000.0, true),
  )

  scene = studio.play([:press(tool, spot(0, gap), 250.0), :lift], 5)
  expect scene.can_redo == not is_step and (scene.moments > 0) == is_step
}

test "a line that grows into a hand that's holding still is touched, and that can be undone" {
  var studio = studio_with(grown_to(40))
  before = line_of(studio)
  (tool, at) = each((Tool.stroke, spot(1100, -700)), (Tool.comb, spot(1700, -700)))
  waiting = studio.play([:press(tool, at, 250.0)], 1)
  expect waiting.is_approaching and not waiting.can_undo
  reached = studio.play([], 400)
  expect not reached.is_approaching and reached.prop is not none
  _ = studio.play([:lift, :undo], 0)
  expect line_of(studio) == before and not journal_of(studio).history.can_undo()
}

test "a hand that waits off a running line doesn't hold on to moments that are thinned out" {
  set_time_limit(2m)
  var studio = studio_with_dash()
  _ = studio.play([:wake], 0)
  linger(edit studio, 300)
  _ = studio.play([:flick, :press(:comb, spot(9000, 0), 250.0)], 240)
  _ = studio.play([:drag(spot(-2000, 0)), :lift], 0)
  expect count_moments(edit studio) == 300
}
