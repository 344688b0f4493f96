import ./geometry { link }

// It has ten panels along the top and the bottom, and five down each side.
fn ruled() -> Margin {
  Margin.around(Bounds { left: 0, top: 0, right: 4000, bottom: 2000 }, strength: 100)
}

test "the panels go all the way round, with no gap" {
  panels = ruled().panels
  expect panels.size == 30 and panels[0] == link(0, 0, 400, 0)
  for at, panel in panels { expect panel.to == panels[(at + 1) % 30].from }
}

test "a hard poke in one place doesn't tear a margin that's otherwise empty" {
  var margin = ruled(), loads = List.filled(30, Load(0))
  loads[7] = 3000
  expect margin.bear(loads) is none and margin.panels.size == 30
}

test "a full margin loses five panels, around the one that's pressed hardest" {
  var margin = ruled(), loads = List.filled(30, Load(100))
  loads[4] = 102
  loads[20] = 101
  expect margin.bear(loads) == link(1600, 0, 2000, 0)
  expect margin.panels.size == 25
  expect margin.panels[1..3] == [link(400, 0, 800, 0), link(2800, 0, 3200, 0)]
}

test "of equal loads, the first gives way, and the tear goes round the corner" {
  var margin = ruled()
  expect margin.bear(List.filled(30, Load(101))) == link(0, 0, 400, 0)
  expect margin.panels[0] == link(1200, 0, 1600, 0)
  expect margin.panels.last() == link(0, 1200, 0, 800)
}
