import ./doodle { Doodle }
import ./samples { count_crossings }

test "every letter fits either sheet, and runs away without a new crossing" {
  letter = each(Letter.all)
  paper = each(sheet.landscape, sheet.portrait)
  var doodle = Doodle(letter.written_on(paper), 1)
  for stroke in doodle.sketch.strokes {
    expect stroke.all(at => paper.inset(560).is_near(at.rounded(), 0))
  }

  doodle.flick(0.8)
  before = copy doodle.flourish else panic("nothing came alive")
  for _ in 0..200 { doodle.tick() }
  after = doodle.flourish else panic("nothing is alive")
  expect after.beads.size > before.beads.size + 50
  expect count_crossings(after) == count_crossings(before)
}
