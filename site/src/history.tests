// Undo and Redo. They're also compared with a plain model, in model.tests.
import ./doodle { grown_to }
import ./flourish { Flourish }
import ./samples { spot }
import ./session { Command }
import ./sheet
import ./sketch { Sketch }
import ./studio { moments_of, studio_with, studio_with_dash }
import ./vector { Vector }

test "undoing the squash that burst the margin mends it, and it holds until it's burst again" {
  var studio = studio_with(grown_to(170))
  whole = studio.play([:calm], 300)
  squashing: List<Command> = [:press(:squash, Vector {}, 250.0), :drag(Vector { x: 2000.0 })]
  burst = studio.play(squashing, 180)
  expect whole.tears.is_empty() and burst.tears.size == 1 and burst.panels.size < 20

  mended = studio.play([:undo], 0)
  expect mended.tears.is_empty() and mended.rulers.is_empty()
  expect mended.panels == whole.panels and mended.pieces == whole.pieces
  later = studio.play([], 300)
  expect later.tears.is_empty() and later.pieces.all(piece => not piece.leaves_sheet)
  expect studio.play(squashing, 180).tears.size == 1
}

test "undoing a flick takes a full grown line back inside its margin, from where it can grow again" {
  set_time_limit(2m)
  var studio = studio_with(grown_to(100))
  small = studio.play([:calm], 60)
  grown = studio.play([:flick], 900)
  expect grown.stage == :full_grown and not grown.tears.is_empty()

  undone = studio.play([:undo], 0)
  expect undone.stage == :resting and undone.tears.is_empty()
  expect undone.panels == small.panels and undone.pieces == small.pieces
  regrown = studio.play([:flick], 900)
  expect regrown.stage == :full_grown and not regrown.tears.is_empty()
}

test "Undo goes back 30 gestures, and no more" {
  var studio = studio_with(Doodle(Sketch(sheet.landscape), 1))
  for _ in 0..35 {
    _ = studio.play([:press(:stroke, Vector {}, 250.0), :lift], 0)
  }

  for _ in 0..35 { _ = studio.play([:undo], 0) }
  expect studio.play([], 0).dry_paths.size == 5
}

test "Undo and Redo bring a doodle back with its moments, and a new sheet has none" {
  var studio = studio_with_dash()
  _ = studio.play([:flick], 100)
  early = moments_of(studio)
  _ = studio.play([:press(:comb, spot(0, 0), 250.0)], 100)
  late = moments_of(studio)
  expect early.size == 5 and late.size == 9 and late[..5] == early

  turns: List<(Command, List<Flourish>)> = [
    (:new_sheet(sheet.landscape), []),
    (:undo, late),
    (:undo, early),
    (:undo, []),
    (:redo, early),
    (:redo, late),
    (:borrow(:k, sheet.landscape), []),
  ]

  for (command, expected) in turns {
    _ = studio.play([command], 30)
    expect moments_of(studio) == expected
  }
}
