fn run(edit beads: [Bead], steps: Int) {
  for _ in 0..steps {
    add_spring_forces(edit beads)
    advance(edit beads)
  }
}

fn arc() -> List<Vector> {
  List.filled_by(30, i => Vector { x: (F64(i) * 0.2).cos(), y: (F64(i) * 0.2).sin() } * 400.0)
}

test "a stroke keeps the shape that it was written in" {
  var beads = beads_along(arc())
  run(edit beads, 500)
  for i, spot in arc() { expect beads[i].at.distance(spot) < 0.01 }
}

test "a plucked stroke swings past its place, and then settles there" {
  var beads = beads_along(List.filled_by(30, i => Vector { x: F64(i) * 80.0 }))
  for edit bead in beads[20..] { bead.velocity = Vector { y: 6.0 } }
  var highest = 0.0, lowest = 0.0
  for _ in 0..3000 {
    run(edit beads, 1)
    highest = min(highest, beads[29].at.y)
    lowest = max(lowest, beads[29].at.y)
  }

  expect lowest > 80.0 and highest < -30.0
  expect beads[29].at.distance(Vector { x: 2320.0 }) < 1.0
}

test "a ribbon that's too long for its pins buckles" {
  var beads = List.filled_by(21, i => Bead { at: Vector { x: F64(i) * 60.0, y: F64(i % 2) } })
  beads[0].pin = :pushed_in
  beads[20].pin = :pushed_in
  run(edit beads, 4000)
  expect beads.any(bead => bead.at.y.abs() > 200.0)
  expect beads[20].at == Vector { x: 1200.0 }
}
