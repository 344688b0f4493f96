pub fn point(x: Coordinate, y: Coordinate) -> Point { Point { x, y } }

pub fn link(x: Coordinate, y: Coordinate, to_x: Coordinate, to_y: Coordinate) -> Link {
  Link { from: point(x, y), to: point(to_x, to_y) }
}

test "links meet when they cross, touch or overlap" {
  expect link(0, 0, 10, 10).meets(link(0, 10, 10, 0))
  expect link(0, 0, 10, 0).meets(link(5, 0, 5, 9))
  expect link(0, 0, 10, 0).meets(link(10, 0, 20, 5))
  expect link(0, 0, 10, 0).meets(link(4, 0, 20, 0))
  expect link(0, 0, 10, 10).meets(link(3, 3, 3, 3))
}

test "links that pass close by don't meet" {
  expect not link(0, 0, 10, 10).meets(link(1, 0, 11, 10))
  expect not link(0, 0, 10, 0).meets(link(11, 0, 20, 0))
  expect not link(0, 0, 10, 10).meets(link(6, 5, 10, 0))
  expect not link(-farthest, -farthest, farthest, farthest - 1).meets(link(0, 0, 0, 9))
}

test "a link folds when it runs straight back, or has no length" {
  expect link(0, 0, 20, 10).folds_onto(link(20, 10, 14, 7))
  expect link(0, 0, 20, 10).folds_onto(link(20, 10, 20, 10))
  expect not link(0, 0, 20, 10).folds_onto(link(20, 10, 14, 8))
  expect not link(0, 0, 20, 10).folds_onto(link(20, 10, 26, 13))
}

test "the spots beside a link are square to it, however long it is" {
  expect link(0, 0, 80, 0).beside(1) == point(40, 70)
    and link(0, 0, 240, 0).beside(-1) == point(120, -70)
  expect link(0, 0, 20, 20).beside(1) == point(-60, 80)
}
