import test_tabs { becomes_true, css, wait }
import ./calligraphy { spots_on }
import ./inks { Color }
import ./pixels { Png }
import ./sketch { spot }
import ./visitor { choose, open_sheet, open_with_dash, ribbon, slide, write, written_stroke }

with test_tabs

// The paths in one group of a saved drawing.
fn saved_paths(svg: Str, group: Str) -> List<Text> {
  rest = svg.cut_text("<g id=\"{group}\"").1 else panic("the drawing has no {group}")
  rest.cut_text("</g>").0.split_text(" d=\"").list()[1..].map(path => Text(path.cut('"').0))
}

test "a saved drawing is the line as it was at that moment, and comes as a PNG too" {
  set_time_limit(2m)
  tab = open_sheet()
  expect tab.is_disabled("Save drawing")
  write(tab, [spot(-1500, -900), spot(-1500, 900)])
  write(tab, [spot(-1000, 0), spot(10, 0)])
  choose(tab, "Flick")
  wait(4s)
  shown = ribbon(tab)
  tab.click("Save drawing")
  wait(1s)
  svg = tab.downloads()[0].text()
  expect tab.downloads()[0].name == "flourish.svg" and ribbon(tab).size > shown.size
  expect saved_paths(svg, "ribbon").flat_map(path => spots_on(path)[1..].list()) == shown[1..]
  expect saved_paths(svg, "writing").map(path => spots_on(path)) == [written_stroke(tab, 1)]

  tab.click("Get a PNG too")
  expect becomes_true(5s, () => tab.downloads().size == 2)
  png = tab.downloads()[1].body
  expect png[1..4] == "PNG".bytes and png.be32(16) == 2400 and png.be32(20) == 1754
  expect png.size > 50_000
}

test "an ink colors the line, and the drawing that's saved" {
  tab = open_with_dash()

  // The first piece is half a percent of the way from an ink's first shade to its second.
  expect tab.attribute(css(".ribbon path:first-child"), "stroke") == "rgb(22 26 57)"
  choose(tab, "Ember ink")
  expect tab.attribute(css(".ribbon path:first-child"), "stroke") == "rgb(42 18 16)"
  choose(tab, "Save drawing")
  expect tab.downloads()[0].text().contains("rgb(42,18,16)")
}

test "the halo marks the initial, apart from what's been stroked, and is saved with it" {
  tab = open_with_dash()
  expect (tab.attribute(css(".halo"), "d") else "").starts_with("M-2000 0L-1920 0L")
  slide(tab, spot(-400, 0), spot(400, 0))
  tab.pointer_up()
  wait(2s)
  halo = tab.attribute(css(".halo"), "d") else panic("there's no halo")
  expect halo.split('M').list()[1..].size == 2
  tab.click("Save drawing")
  expect saved_paths(tab.downloads()[0].text(), "ruling")[1] == halo
}

test "the dot on an i is in the PNG" {
  set_time_limit(2m)
  tab = open_sheet()
  write(tab, [spot(0, -500), spot(0, 1000)])
  write(tab, [spot(0, -1000)])
  tab.click("Save drawing")
  tab.click("Get a PNG too")
  expect becomes_true(5s, () => tab.downloads().size == 2)

  // The drawing is 8,920 wide, in 2,400 pixels.
  png = Png.of(tab.downloads()[1].body)
  ink = Color { red: 22, green: 26, blue: 56 }
  expect png.color_at(1200, 877) == ink and png.color_at(1300, 877) != ink
  expect png.color_at(1200, 608) == ink
}
