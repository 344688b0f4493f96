import test_tabs { BrowserTab, css, open_tab }
import ./calligraphy { spots_on }
import ./sketch { spot }
import ./vector { Vector }

with test_tabs

fn point_at(tab: BrowserTab, at: Vector) { tab.point_at(css(".picture"), at.x, at.y) }

fn write(tab: BrowserTab, corners: [Vector]) {
  point_at(tab, corners[0])
  tab.pointer_down()
  for corner in corners[1..] { point_at(tab, corner) }
  tab.pointer_up()
}

fn written_stroke(tab: BrowserTab, number: Int) -> List<Vector> {
  path = tab.attribute(css(".writing path:nth-child({number})"), "d") else panic("no such stroke")
  spots_on(path)
}

test "the pen leaves ink where it's been, and only while it's down" {
  tab = open_tab("/")
  write(tab, [spot(-1000, 500), spot(1020, 500)])
  point_at(tab, spot(0, 0))
  stroke = written_stroke(tab, 1)
  expect stroke[0].distance(spot(-1000, 500)) < 15.0
  expect stroke[stroke.size - 1].distance(spot(1000, 500)) < 15.0
  expect tab.count(css(".writing path")) == 1
}
