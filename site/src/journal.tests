// Winding back to a moment, and carrying on from it.
import ./doodle { grown_to }
import ./hand { Tool }
import ./samples { count_crossings, height_of, pins_in, spot, spots_of }
import ./session { Command }
import ./sheet
import ./studio { Studio, line_of, picture_of, play_to_burst, studio_with, studio_with_dash }

test "a moment that's shown stays still, with no tool, while the present waits" {
  var studio = studio_with(grown_to(120))
  tool = each(Tool.all)
  at = line_of(studio).beads[60].at
  _ = studio.play([:press(tool, at, 250.0), :drag(at + spot(300, 300))], 24)
  then = studio.play([], 0)
  present = studio.play([], 10)
  expect then.prop is not none and present.is_running() and present.pieces != then.pieces

  for commands in [[Command.wind(1)].list(), [], [:wake], [:calm], [:drag(at), :lift]] {
    shown = studio.play(commands, 200)
    expect picture_of(shown) == picture_of(then) and shown.stage == :resting
    expect shown.prop is none and shown.rulers.is_empty() and shown.moments_back == 1
  }

  back = studio.play([:wind(0)], 2)
  expect back.pieces == present.pieces and back.pins == present.pins
  expect back.prop is none and not back.is_running() and not back.is_wound_back()
  expect back.revision == present.revision and back.moments == present.moments
}

test "winding doesn't wake a line that's asleep, and leaves Undo and Redo alone" {
  var studio = studio_with_dash()
  _ = studio.play([:flick], 100)
  _ = studio.play([:flick, :undo], 600)
  asleep = studio.play([], 0)
  _ = studio.play([:wind(3)], 60)
  expect studio.play([:wind(0)], 2) == asleep and asleep.is_asleep and asleep.can_redo
  expect not studio.play([:undo], 0).can_undo
}

test "winding to the burst shows the tick before it, from anywhere, and only once there's been one" {
  var studio = studio_with(grown_to(170))
  expect not studio.play([:flick], 30).has_burst
  expect studio.play([:wind_to_burst], 0).is_running()
  last_whole = Scene.of(play_to_burst(edit studio))
  moments = studio.play([], 120).moments
  for moments_back in [0, 1, moments] {
    shown = studio.play([:wind(moments_back), :wind_to_burst], 60)
    expect picture_of(shown) == picture_of(last_whole) and shown.has_burst
  }
}

test "Undo, Redo and a new sheet end the winding, and act on the present" {
  var studio = studio_with_dash()
  earlier = studio.play([:flick], 100)
  present = studio.play([:flick], 100)
  later = studio.play([:flick], 100)
  _ = studio.play([:undo, :wind(2)], 0)
  (command, expected) = each(
    (Command.undo, earlier),
    (Command.redo, later),
    (Command.new_sheet(sheet.landscape), Scene.blank(sheet.landscape)),
  )

  scene = studio.play([command], 0)
  expect picture_of(scene) == picture_of(expected) and not scene.is_wound_back()
  back = studio.play([if command == :undo { :redo } else { :undo }], 0)
  expect picture_of(back) == picture_of(present) and back.moments == present.moments
}

test "a slider that's a frame out of date can't wind past the first moment" {
  var studio = studio_with_dash()
  _ = studio.play([:flick], 100)
  expect not studio.play([:undo, :wind(3)], 1).is_wound_back()
}

test "a flick carries on from the moment that's shown, as one step that Undo takes back" {
  set_time_limit(2m)
  var studio = studio_with(grown_to(100))
  grown = studio.play([:flick], 900)
  last_whole = studio.play([:wind_to_burst], 0)
  early = studio.play([:wind(grown.moments - 1)], 0)
  expect grown.stage == :full_grown and early.can_flick() and early.tears.is_empty()

  carried = studio.play([:flick], 0)
  expect picture_of(carried) == picture_of(early) and carried.stage == :running
  expect carried.moments == 2 and not carried.has_burst and carried.revision != grown.revision
  regrown = studio.play([], 900)
  expect regrown.stage == :full_grown and regrown.has_burst

  undone = studio.play([:undo], 0)
  expect picture_of(undone) == picture_of(grown) and undone.moments == grown.moments
  expect picture_of(studio.play([:wind_to_burst], 0)) == picture_of(last_whole)
  expect picture_of(studio.play([:redo], 0)) == picture_of(regrown)
}

test "a line that's carried on from just before the burst has a new last instant when it bursts" {
  var studio = studio_with(grown_to(170))
  _ = play_to_burst(edit studio)
  expect not studio.play([:wind_to_burst, :flick], 0).has_burst
  last_whole = Scene.of(play_to_burst(edit studio))
  expect picture_of(studio.play([:wind_to_burst], 0)) == picture_of(last_whole)
}

test "a moment's own gesture is cut off, so it neither flicks the tail nor takes a pin out" {
  var studio = studio_with_dash()
  _ = studio.play([:wake, :press(:pin, spot(0, 0), 250.0), :lift], 1)
  (tool, at) = each((Tool.pin, spot(0, 0)), (Tool.stroke, spot(2000, 0)))
  _ = studio.play([:press(tool, at, 250.0)], 30)
  _ = studio.play([:lift, :wind(1)], 0)

  missed = studio.play([:press(:pin, spot(0, 1200), 250.0), :lift], 30)
  expect missed.moments_back == 1 and missed.pins.size == 1
  combed = studio.play([:press(:comb, spot(0, 700), 250.0), :lift], 30)
  expect not combed.is_wound_back() and combed.stage == :resting and combed.links == 50
  expect pins_in(line_of(studio)) == [spot(0, 0)]
}

test "a squashed moment that's flicked rebounds before it grows, and gains no crossing" {
  set_time_limit(2m)
  var studio = Studio(sheet.landscape, 1)
  _ = studio.play([:flick], 600)
  _ = studio.play([:calm], 1)
  unsquashed = line_of(studio)
  tall = height_of(spots_of(unsquashed))
  held = studio.play([:press(:squash, spot(0, 0), 250.0), :drag(spot(0, 2500))], 120)
  rested = studio.play([:lift], 600)
  _ = studio.play([:wind(rested.moments - held.moments + 1), :flick], 0)
  expect height_of(spots_of(line_of(studio))) < (0.75 * tall).floor()

  rebounded = studio.play([], 70)
  expect rebounded.links == held.links and rebounded.rulers.is_empty()
  expect height_of(spots_of(line_of(studio))) > 0.9 * tall
  expect studio.play([], 60).links > held.links + 20
  expect count_crossings(line_of(studio)) == count_crossings(unsquashed)
}
