import ./samples { alive, spot, written }

fn run(edit flourish: Flourish, ticks: Int) {
  for _ in 0..ticks { flourish.tick() }
}

test "a T's last stroke is tied where it crosses the first, and keeps its shape" {
  var flourish = alive([[spot(40, -500), spot(40, 1000)], [spot(-800, 10), spot(800, 10)]])
  expect flourish.beads.count(bead => bead.is_fixed) == 3
  points = copy flourish.line.points
  run(edit flourish, 60)
  expect flourish.line.points == points
}

test "a dot stops the line, whether it was written before the living stroke or after it" {
  (dot, dash) = ([spot(700, 100)].list(), [spot(0, 0), spot(800, 0)].list())
  var flourish = alive(each([dot, dash], [dash, dot]))
  expect flourish.line.dry_ink == [Link { from: dot[0].rounded(), to: dot[0].rounded() }]
  flourish.each_bead((at, edit bead) => bead.at.y = min(F64(at) * 30.0, 200.0))
  flourish.settle_with_line()
  expect flourish.line.points[9].y == 0
}

// The corners are on a coarse grid, so strokes often retrace themselves and each other exactly.
type Notch = Int where -2 <= it <= 2

test "whatever the pen writes comes alive, even if it doubles back" (
  first: [(Notch, Notch); 3],
  last: [(Notch, Notch); 5],
) {
  spacing = each(85.0, 200.0, 2000.0)
  sketch = written(
    [first[..], last[..]].map(corners => corners.map(((x, y)) => spot(F64(x), F64(y)) * spacing))
  )
  expect (Flourish.of(sketch) is none) == (sketch.living_stroke() is none)
}

test "a link that's split swells, until the line is one link longer" {
  var flourish = alive([[spot(0, 0), spot(800, 0)]])
  flourish.each_bead((_, edit bead) => bead.home = none)
  expect flourish.grow(4, 0.0)
  run(edit flourish, 200)
  expect flourish.line.points.size == 12 and flourish.line.points[11] == Point { x: 880, y: 0 }
}

test "beads that are hauled at dry ink with great force stop short of it" {
  var flourish = alive([[spot(-900, 300), spot(1700, 300)], [spot(0, 0), spot(800, 0)]])
  for _ in 0..120 {
    flourish.each_bead((_, edit bead) => bead.pull = Vector { y: 50.0 })
    flourish.tick()
  }

  expect flourish.line.points.all(point => point.y < 300)
  expect flourish.line.points.any(point => point.y > 200)
  expect rounded(flourish.beads.map(bead => bead.at)) == flourish.line.points
}

test "every bead stays with its point, even when it's hauled past any end of the desk" {
  (x, y) = each((1.0, 0.0), (-1.0, 0.0), (0.0, 1.0), (0.0, -1.0), (1.0, 1.0))
  (way, vast) = (spot(x, y), Sheet { half_width: 20_000, half_height: 20_000 })
  var flourish = alive([[way * 16_000.0, way * 19_400.0]], on: vast)

  // The whole margin is torn away, from the first panel on.
  while not flourish.loads.is_empty() {
    flourish.load_margin(List.filled(flourish.loads.size, 1e6))
  }

  for _ in 0..200 {
    flourish.each_bead((_, edit bead) => bead.pull = way * 2.0)
    flourish.tick()
    for at, point in flourish.line.points {
      expect flourish.beads[at].at.distance(Vector.of(point)) < 1.0
    }
  }

  expect flourish.line.points.any(point => max(point.x.abs(), point.y.abs()) == 20_000)
}

// The pushes that the fence counts on each panel, when one bead leans on the middle of this one.
fn pushes_from_leaning_on(panel: Link, flourish: Flourish) -> List<F64> {
  var beads = [Bead { at: Vector.of(panel.middle()) - outward(panel) * 100.0 }].list()
  var pushes = List.filled(flourish.loads.size, 0.0)
  Contacts.find(beads, flourish.fence).add_forces(edit beads, edit pushes)
  pushes
}

test "however often the margin has torn, a push is counted on the panel that it's on" (
  choices: [u8; 5],
) {
  var flourish = alive([[spot(0, 0), spot(800, 0)]])
  intact = copy flourish.line.margin.panels
  for choice in choices {
    chosen = copy flourish.line.margin.panels[choice % flourish.loads.size]
    flourish.load_margin(pushes_from_leaning_on(chosen, flourish).map(push => push * 1e6))
    expect flourish.tears.last() == chosen and flourish.loads.all(load => load == 0)

    // Where a panel has gone, there's nothing left to push on.
    standing = flourish.line.margin.panels
    for panel in intact {
      pushes = pushes_from_leaning_on(panel, flourish)
      expect pushes.map(push => push > 0.0) == standing.map(other => other == panel)
    }
  }
}

test "a panel feels a steady push in full, forgets it slowly, and shares it with no other" {
  var flourish = alive([[spot(0, 0), spot(800, 0)]])
  pushes = List.filled_by(64, at => if at == 9 { 2.0 * steps_per_tick } else { 0.0 })
  for _ in 0..300 { flourish.load_margin(pushes) }
  expect 1950 < flourish.loads[9] <= 2000 and flourish.loads.count(load => load > 0) == 1
  for _ in 0..17 { flourish.load_margin(List.filled(64, 0.0)) }
  expect 950 < flourish.loads[9] <= 1000
}

test "dry ink still pushes back after a tear" {
  var flourish = alive([[spot(-900, 900), spot(1700, 900)], [spot(0, 0), spot(800, 0)]])
  flourish.load_margin(List.filled(flourish.loads.size, 1e6))
  var beads = [Bead { at: spot(400, 800) }].list(), pushes = List.filled(flourish.loads.size, 0.0)
  Contacts.find(beads, flourish.fence).add_forces(edit beads, edit pushes)
  expect flourish.tears.size == 1 and beads[0].force.y < -1.0 and pushes.sum() == 0.0
}

test "ink that's written later pushes back just as the initial's does, before a tear and after it" {
  dash = [spot(0, 0), spot(800, 0)].list()
  var before = alive([[spot(0, 900), spot(800, 900)], dash]), after = alive([dash])
  for ink in before.line.dry_ink { expect after.write(ink) }
  expect before.later_ink().is_empty() and after.later_ink() == before.line.dry_ink
  if each(false, true) { after.load_margin(List.filled(64, 1e6)) }

  forces = [before, after].map(flourish => {
    var beads = [Bead { at: spot(400, 800) }].list(), pushes = flourish.loads.map(_ => 0.0)
    Contacts.find(beads, flourish.fence).add_forces(edit beads, edit pushes)
    beads[0].force
  })

  expect forces[0].y < -1.0 and forces[1] == forces[0]
}

test "a wobble of the pen that left a link with no length doesn't grow more of them" {
  wobble = [
    spot(0, 0), spot(-60, -60), spot(0, 0), spot(-60, -60), spot(21, -60), spot(21, 21),
    spot(-39, -39), spot(-99, -99), spot(-18, -99), spot(-99, -99), spot(-99, -18),
  ]
  var flourish = alive([wobble])
  expect flourish.line.points[2] == flourish.line.points[3]
  expect not flourish.grow(2, 0.0)
}
