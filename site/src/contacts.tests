import ./geometry { link }
import ./springs { beads_along }

// A ribbon that goes out along one row and comes back along another, below it.
fn hairpin(gap: F64) -> List<Vector> {
  List.filled_by(10, i => Vector { x: F64(i) * 80.0 })
    + List.filled_by(10, i => Vector { x: F64(9 - i) * 80.0, y: gap })
}

fn pushed(take beads: List<Bead>, panels: [Link] = []) -> (List<Bead>, List<F64>) {
  var loads = List.filled(panels.size, 0.0)
  Contacts.find(beads, Fence([], panels)).add_forces(edit beads, edit loads)
  (beads, loads)
}

test "strands that have grown close push each other apart, equally" {
  (beads, _) = pushed(hairpin(150.0).map(at => Bead { at }))
  expect beads[3].force.y < -0.1 and beads[16].force.y > 0.1
  expect (beads[3].force.y + beads[16].force.y).abs() < 1e-9
}

test "strands that are far apart, or were written close, are left alone" {
  expect pushed(hairpin(220.0).map(at => Bead { at })).0[3].force == Vector {}
  expect pushed(beads_along(hairpin(100.0))).0.all(bead => bead.force.length() < 1e-9)
}

test "a push on the margin is the load of the panel that it's on" {
  (beads, loads) = pushed([Bead { at: Vector { x: 600.0, y: 100.0 } }], panels: [
    link(0, 0, 400, 0), link(400, 0, 800, 0),
  ])
  expect beads[0].force.y > 0.1
  expect loads[0] == 0.0 and loads[1] > 0.1
}
