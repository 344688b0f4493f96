import ./alphabet { Letter }
import ./doodle { Doodle }
import ./moves { Move, commands_for }
import ./samples { pins_in }
import ./sheet
import ./sketch { Sketch }
import ./studio { doodle_of, studio_with }
import ./vector { Vector }

test "a Redo that waits behind an Undo and a new sheet counts as work" {
  scene = Scene { ..Scene.blank(sheet.landscape), can_undo: true }
  expect has_work_to_lose(scene, none, [:undo, :new_sheet(sheet.landscape), :redo])
}

// What comes after a move. What a visitor does reaches the studio only at the next frame.
type Then = nothing | borrow | frame | save

// The strokes, the line's length, its pins and how much has been written beside it. Neither waking
// nor settling changes these.
fn handiwork(doodle: Doodle) -> (Sketch, Size, List<Vector>, Size) {
  var woken = copy doodle
  woken.wake()
  flourish = woken.flourish else return (doodle.sketch, 0, [], 0)
  (doodle.sketch, flourish.beads.size, pins_in(flourish), flourish.later_ink().size)
}

test "whatever anyone does, leaving asks unless the sheet is as it was saved or begun" (
  begins_wound_back: Bool,
  events: [(Move, Then); 30],
) {
  set_time_limit(5m)
  var studio = studio_with(Doodle(Letter.l.written_on(sheet.landscape), 1))
  var scene = studio.play([], 0), waiting = List<Command>(), saved_revision: Int? = none
  var safe = handiwork(doodle_of(studio))
  winding: List<(Move, Then)> = [(:flick, :frame), (:wind(1), :frame)]
  for (move, then) in (if begins_wound_back { winding } else { [] })
      + events.list()
      + [(:wait, :frame)] {
    waiting.append(commands_for(move))
    match then {
      :nothing => {}
      :borrow => waiting.push(:borrow(:l, sheet.landscape))
      :save if scene.is_wound_back() => {
        asked = has_work_to_lose(scene, saved_revision, [])
        saved_revision = revision_saved_with(scene, saved_revision)
        expect has_work_to_lose(scene, saved_revision, []) == asked
      }
      :save => {
        saved_revision = revision_saved_with(scene, saved_revision)
        safe = handiwork(doodle_of(studio))
        expect has_work_to_lose(scene, saved_revision, []) == (doodle_of(studio).hand is not none)
      }
      :frame => {
        asks_early = has_work_to_lose(scene, saved_revision, waiting)
        for command in replace(edit waiting, []) {
          scene = studio.play([command], 0)
          if command is :new_sheet(_) | :borrow(..) {
            safe = handiwork(doodle_of(studio))
            expect not has_work_to_lose(scene, saved_revision, [])
          }
        }

        expect asks_early or not scene.has_ink() or handiwork(doodle_of(studio)) == safe
        scene = studio.play([], 10)
        asks = has_work_to_lose(scene, saved_revision, [])
        expect if scene.has_ink() { asks or handiwork(doodle_of(studio)) == safe } else { not asks }
      }
    }
  }
}
