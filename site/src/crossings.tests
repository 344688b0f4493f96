import ./geometry { Point, link, links_of, point }
import ./sweep { sweeps_of }

// Eighty links along a row, which span five runs.
fn row() -> List<Point> { List.filled_by(81, i => point(i * 10, 0)) }

test "a line that comes back across an early run is caught, unless both links are knots" {
  points = row() + [point(800, 50), point(35, 50), point(35, -50)]
  (links, survey) = (links_of(points), Survey(sweeps_of(points, points)))
  expect survey.self_crossings(Set()) == [3, 82]
  expect survey.self_crossings(Set.of([links[3]])) == [3, 82]
  expect survey.self_crossings(Set.of([links[3], links[82]])) == []
}

test "only the link that a wall cuts is reported" {
  survey = Survey(sweeps_of(row(), row()))
  expect survey.wall_crossings([link(0, 1, 800, 1), link(475, -5, 475, 5)], Set()) == [47]
  expect survey.wall_crossings([link(475, -5, 475, 5)], Set.of([link(470, 0, 480, 0)])) == []
}
