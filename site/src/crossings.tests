import ./geometry { Point, link, links_of, point }

// Eighty links along a row, which span five runs.
fn row() -> List<Point> { List.filled_by(81, i => point(i * 10, 0)) }

test "a line that comes back across an early run is caught, unless both links are knots" {
  links = links_of(row() + [point(800, 50), point(35, 50), point(35, -50)])
  survey = Survey(links)
  expect survey.self_crossings(Set()) == [3, 82]
  expect survey.self_crossings(Set.of([links[3]])) == [3, 82]
  expect survey.self_crossings(Set.of([links[3], links[82]])) == []
}

test "only the link that a wall cuts is reported" {
  survey = Survey(links_of(row()))
  expect survey.wall_crossings([link(0, 1, 800, 1), link(475, -5, 475, 5)], Set()) == [47]
  expect survey.wall_crossings([link(475, -5, 475, 5)], Set.of([link(470, 0, 480, 0)])) == []
}
