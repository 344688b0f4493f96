import ./calligraphy { numbers_in }
import ./doodle { grown_to }
import ./samples { living, scrap, spot, written }

// Whether a panel's curve is further from the middle of the sheet than a straight one would be.
fn bows_outward(panel: Panel) -> Bool {
  [x, y, bow_x, bow_y, to_x, to_y] =
    numbers_in(panel.path.replace("M", "").replace("Q", " ")) else panic("not a curve")
  spot(bow_x, bow_y).length() > spot(x, y).toward(spot(to_x, to_y), 0.5).length()
}

fn start_of(panel: Panel) -> Text { panel.path.cut('Q').0 }

test "the margin is drawn straining, and then torn where it was drawn most strained" {
  var doodle = Doodle(written([[spot(-900, 0), spot(0, 0)]], on: scrap), 1)
  doodle.flick(1.0)
  var before = Scene.of(doodle), after = Scene.of(doodle)
  expect before.panels.size == 20 and before.panels.all(panel => panel.strain == 0.0)
  while after.stage == :running {
    doodle.tick()
    before = replace(edit after, Scene.of(doodle))
  }

  expect after.stage == :spilling and after.tears.size == 1
  hardest = before.panels.map(panel => panel.strain).max() else 0.0
  gone = before.panels.filter(panel => not after.panels.map(start_of).has(start_of(panel)))
  expect gone.size == 5 and gone.any(panel => panel.strain == hardest) and hardest >= 1.0
  expect before.panels.all(panel => bows_outward(panel) == (panel.strain > 0.0))
}

test "after a tear, each panel that's left is drawn with its own strain" {
  doodle = grown_to(300)
  (flourish, scene) = (living(doodle), Scene.of(doodle))
  expect scene.panels.size == 15 and scene.panels.any(panel => panel.strain > 0.0)
  for at, panel in flourish.line.margin.panels {
    expect start_of(scene.panels[at]) == "M{panel.from.x} {panel.from.y}"
    expect scene.panels[at].strain == F64(min(flourish.loads[at] * 8 / 900, 16)) / 8.0
  }
}
