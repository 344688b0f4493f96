import ./geometry { Bounds, Coordinate, link, point }

fn ruled() -> Margin {
  Margin.around(Bounds { left: -2000, top: -2000, right: 2000, bottom: 2000 }, strength: 100)
}

fn line_of(stroke: [Point], dry_ink: [Link] = [], most_points: Size = 100) -> Line {
  Line.of(stroke, dry_ink, ruled(), most_points) else panic("the stroke isn't lawful")
}

fn row(y: Coordinate) -> List<Point> { List.filled_by(10, i => point(i * 80, y)) }

// A line that goes out along one row and comes back along another.
fn hairpin(gap: Coordinate) -> List<Point> { row(0) + row(gap).reversed() }

// A loop whose first link and last link cross.
fn looped() -> List<Point> {
  [point(0, 0), point(200, 0), point(200, 150), point(100, 150), point(100, -50)]
}

test "a stroke needs two points, no gaps, and a place inside the margin" {
  expect Line.of([point(0, 0)], [], ruled(), 100) is none
  expect Line.of([point(0, 0), point(241, 0)], [], ruled(), 100) is none
  expect Line.of([point(1900, 0), point(2100, 0)], [], ruled(), 100) is none
  expect Line.of(row(3000), [], ruled(), 100) is none
  expect Line.of(row(0), [], ruled(), 9) is none
}

test "the crossings that the pen wrote are knots, which neither move nor grow" {
  var line = line_of(looped())
  expect line.knots == Set.of([link(0, 0, 200, 0), link(100, 150, 100, -50)])
  expect not line.grow(0)
  line.move_to(looped().map(p => point(p.x + 5, p.y)))
  expect line.points[0] == point(0, 0) and line.points[4] == point(100, -50)
  expect line_of(row(0), dry_ink: [link(100, -9, 100, 9)]).knots == Set.of([link(80, 0, 160, 0)])
}

test "a point that would cross the line stays behind, and the others still move" {
  var line = line_of(hairpin(100)), wanted = hairpin(100)
  wanted[15] = point(320, -10)
  wanted[19] = point(0, 130)
  line.move_to(wanted)
  expect line.points[15] == point(320, 100) and line.points[19] == point(0, 130)
}

test "the root stays put, so the line can't be carried off or swapped end for end" {
  var line = line_of(row(0))
  line.move_to(row(3000))
  line.move_to(row(0).reversed())
  expect line.points == row(0)
  line.move_to(row(30))
  expect line.points == [point(0, 0)] + row(30)[1..]
}

test "a link can't fold back flat over the one before it, though it may turn sharply" {
  var line = line_of(row(0))
  line.move_to(row(0)[..9] + [point(600, 0)])
  expect line.points == row(0)
  line.move_to(row(0)[..9] + [point(600, 1)])
  expect line.points[9] == point(600, 1)
}

test "a fold that the pen wrote is a knot" {
  line = line_of(row(0) + [point(680, 0)])
  expect line.knots == Set.of([link(640, 0, 720, 0), link(720, 0, 680, 0)])
}

test "the line can't be pulled apart, or pushed through dry ink" {
  var line = line_of(row(0), dry_ink: [link(0, 50, 800, 50)])
  line.move_to(row(0)[..9] + [point(900, 0)])
  line.move_to(row(0)[..9] + [point(720, 60)])
  expect line.points == row(0)
}

test "dry ink that's added later stops the line too, and is refused if it would touch it" {
  var line = line_of(row(0), dry_ink: [link(100, -9, 100, 9)])
  for ink in [link(300, -9, 300, 9), link(400, 0, 400, 0), link(720, 0, 800, 0)] {
    expect not line.add_dry_ink(ink)
  }

  // This one is across the knot.
  expect not line.add_dry_ink(link(120, -9, 120, 9))
  expect line.add_dry_ink(link(600, 1, 800, 1))
  expect line.dry_ink == [link(100, -9, 100, 9), link(600, 1, 800, 1)] and line.knots.size == 1
  line.move_to(tail_at(720, 60))
  expect line.points == row(0)
}

// The first row, with its last point somewhere else.
fn tail_at(x: Coordinate, y: Coordinate) -> List<Point> { row(0)[..9] + [point(x, y)] }

test "the tail can't hop over a dry dot, but it can go round" {
  var line = line_of(row(0), dry_ink: [link(700, 20, 700, 20)])
  line.move_to(tail_at(720, 60))
  expect line.points == row(0)
  for (x, y) in [(680, 0), (680, 60), (720, 60)] { line.move_to(tail_at(x, y)) }
  expect line.points == tail_at(720, 60)
}

test "a strand can't hop over another, or swing through its own neighbor" {
  hook = row(0) + [point(720, 40), point(640, 40), point(560, 40)]
  var hooked = line_of(hook), barbed = line_of(tail_at(600, 30))
  hooked.move_to(hook.map(p => point(p.x, -p.y)))
  barbed.move_to(tail_at(600, -30))
  expect hooked.points == hook and barbed.points == tail_at(600, 30)
}

test "a knot can't be slipped, even by a move that would leave no crossing" {
  var line = line_of(row(0), dry_ink: [link(700, -9, 700, 9)])
  line.move_to(tail_at(680, 0))
  expect line.points == row(0)
}

test "strands that go the same way together may pass over where each other have been" {
  var line = line_of(hairpin(20))
  shifted = [point(0, 0)] + hairpin(20)[1..].map(p => point(p.x, p.y + 60))
  line.move_to(shifted)
  expect line.points == shifted
}

test "the line passes the margin only where that has torn" {
  var line = line_of(row(-1950)), outside = row(-1950)
  outside[3] = point(240, -2050)
  line.move_to(outside)
  expect line.points == row(-1950)

  var loads = List.filled(40, Load(100))
  loads[5] = 200
  expect line.press_margin(loads) == link(0, -2000, 400, -2000)
  line.move_to(outside)
  expect line.points == outside
}

// A line that goes out along one row, back along a second, and out again along a third.
fn zigzag(gap: Coordinate) -> List<Point> { hairpin(gap) + row(2 * gap) }

test "a strand between two others grows only if they're far enough apart" {
  var roomy = line_of(zigzag(170)), tight = line_of(zigzag(150))
  expect roomy.grow(14)
  expect roomy.points[14..17] == [point(400, 170), point(360, 170), point(320, 170)]
  expect not tight.grow(14)
}

test "an outside strand has room, unless dry ink or the margin hems it in" {
  var open = line_of(hairpin(120))
  var by_ink = line_of(hairpin(120), dry_ink: [link(0, -90, 300, -90)])
  var by_margin = line_of(row(1900) + row(1780).reversed())
  expect open.grow(2)
  expect not by_ink.grow(2) and by_ink.grow(5)
  expect not by_margin.grow(2)
}

test "a link stretches to 6 mm, and no further" {
  var line = line_of(row(0))
  line.move_to(tail_at(640 + 240, 0))
  line.move_to(tail_at(640 + 240, 1))
  expect line.points == tail_at(640 + 240, 0)
}

test "room begins just over 4 mm from other strands" {
  // The middle of this link is 40 along from the nearest points of each row.
  var roomy = line_of(zigzag(161)), tight = line_of(zigzag(160))
  expect roomy.grow(14) and not tight.grow(14)
}

test "room begins 2 mm from dry ink, on any side" {
  (x, y) = each((1, 0), (-1, 0), (0, 1), (0, -1))
  gap = each(79, 80)

  // The wall is square to the link, so it's as far from the spots beside it as from the middle.
  var line = line_of([point(-x * 40, -y * 40), point(x * 40, y * 40)], dry_ink: [
    link(x * gap - y * 200, y * gap - x * 200, x * gap + y * 200, y * gap + x * 200),
  ])
  expect line.grow(0) == (gap == 80)
}

test "a link can't hop over a dry dot by growing, though its middle is rounded" {
  slope = [point(0, 0), point(161, 150)]
  var hopping = line_of(slope, dry_ink: [link(15, 14, 15, 14)])
  var passing = line_of(slope, dry_ink: [link(14, 13, 14, 13)])
  expect not hopping.grow(0) and passing.grow(0)
}

test "at its size limit it stops growing, and still moves" {
  var line = line_of(row(0), most_points: 11)
  expect line.grow(0) and line.is_full_grown() and not line.grow(6)
  moved = line.points.map(p => point(p.x, min(p.x, 30)))
  line.move_to(moved)
  expect line.points == moved
}

test "growth doesn't untie a fold, though the middle of its link is rounded" {
  var line = line_of([point(0, 0), point(6, 3), point(2, 1)])
  expect line.knots.size == 2 and not line.grow(0)
}
