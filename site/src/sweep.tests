import ./geometry { link }

fn moving(before: Link, after: Link) -> Sweep { Sweep { before, after } }

test "a link may meet a dot that it hops over or swings past, but not one that it stops short of" {
  dot = Sweep.still(link(60, 20, 60, 20))
  expect moving(link(0, 0, 80, 0), link(0, 50, 80, 50)).may_meet(dot)
  expect moving(link(0, 0, 80, 0), link(0, 0, 60, 60)).may_meet(dot)
  expect not moving(link(0, 0, 80, 0), link(0, 19, 80, 19)).may_meet(dot)
  expect not moving(link(0, 0, 80, 0), link(0, 0, 80, 20)).may_meet(dot)
}

test "links may meet when they change places, but not when one follows the other" {
  rising = moving(link(0, 0, 80, 80), link(70, 0, 150, 80))
  expect rising.may_meet(moving(link(70, 0, 150, 80), link(0, 0, 80, 80)))
  expect not rising.may_meet(moving(link(1, 0, 81, 80), link(71, 0, 151, 80)))
}

test "a link may fold when it swings through its neighbor, but not when it closes in or straightens" {
  stem = Sweep.still(link(0, 0, 80, 0))
  expect stem.may_fold_onto(moving(link(80, 0, 10, 30), link(80, 0, 10, -30)))
  expect stem.may_fold_onto(moving(link(80, 0, 160, 0), link(80, 0, 80, 0)))
  expect not stem.may_fold_onto(moving(link(80, 0, 10, 30), link(80, 0, 0, 1)))
  expect not stem.may_fold_onto(moving(link(80, 0, 150, 30), link(80, 0, 150, -30)))
}

type Place = Int where -100 <= it <= 100
type Ends = (Place, Place, Place, Place)

fn shifted(ends: Ends, by: (i8, i8)) -> Sweep {
  (x, y, to_x, to_y) = ends
  (across, down) = (Int(by.0), Int(by.1))
  moving(link(x, y, to_x, to_y), link(x + across, y + down, to_x + across, to_y + down))
}

test "links that are carried along together never get in each other's way" (
  first: Ends,
  second: Ends,
  by: (i8, i8),
) {
  (a, b) = (shifted(first, by), shifted(second, by))
  expect a.may_meet(b) == a.before.meets(b.before)
  expect a.may_fold_onto(b) == a.before.folds_onto(b.before)
}

test "a move that's cleared can be made backward, and it doesn't matter which link is named first" (
  places: [Ends; 4],
) {
  [a, later_a, b, later_b] = places.map(ends => shifted(ends, (0, 0)).before) else panic("no links")
  may_meet = moving(a, later_a).may_meet(moving(b, later_b))
  expect moving(later_a, a).may_meet(moving(later_b, b)) == may_meet
  expect moving(b, later_b).may_meet(moving(a, later_a)) == may_meet
}
