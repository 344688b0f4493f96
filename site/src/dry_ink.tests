import ./geometry { link, point }

test "a stroke is a dot and then its links, and strokes that are kept together come apart again" {
  (dash, spot) = ([point(0, 0), point(80, 0), point(160, 0)].list(), [point(160, 0)].list())
  expect links_for(dash) == [link(0, 0, 0, 0), link(0, 0, 80, 0), link(80, 0, 160, 0)]
  expect links_for(spot) == [link(160, 0, 160, 0)]

  strokes = [dash, spot, spot, dash].list()
  expect strokes_in(strokes.flat_map(links_for)) == strokes and strokes_in([]).is_empty()
}
