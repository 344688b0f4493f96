import test_tabs { BrowserTab, becomes_true, css, wait }
import ./calligraphy { numbers_in, spots_on }
import ./drawing { values_of }
import ./inks { Color }
import ./pixels { Png }
import ./sketch { spot }
import ./visitor { choose, open_sheet, open_with_dash, ribbon, slide, write, written_stroke }

with test_tabs

fn saved_group(svg: Str, group: Str) -> Text {
  rest = svg.cut_text("<g id=\"{group}\"").1 else panic("the drawing has no {group}")
  rest.cut_text("</g>").0
}

fn saved_paths(svg: Str, group: Str) -> List<Text> { values_of("d", saved_group(svg, group)) }

// Saves a landscape sheet both ways, and looks in the PNG for each spot of ink that the SVG has.
pub fn expect_png_to_match_svg(tab: BrowserTab) {
  tab.click("Save drawing")
  tab.click("Get a PNG too")
  expect becomes_true(5s, () => tab.downloads().size == 2)
  (svg, png) = (tab.downloads()[0].text(), Png.of(tab.downloads()[1].body))
  [left, top, width, _] = numbers_in(values_of("viewBox", svg)[0]) else panic("it has no view")
  for group in ["writing", "ribbon", "gilding"] {
    colors = values_of("stroke", saved_group(svg, group))
    for number, path in saved_paths(svg, group) {
      wanted = numbers_in(colors[number].replace("rgb(", "").replace(")", "").replace(",", " "))
      for at in spots_on(path) {
        // Gilding shows on the desk and ink on the paper, and a pixel at the edge has some of each.
        outside = max(at.x.abs() - 4200.0, at.y.abs() - 3000.0)
        if (if group == "gilding" { outside } else { -outside }) < 15.0 { continue }
        pixel = ((at - spot(left, top)) * (2400.0 / width) - spot(0.5, 0.5)).rounded()
        found = png.color_at(pixel.x, pixel.y)

        // Where two pieces join, either one's color will do.
        for i, level in [found.red, found.green, found.blue] {
          expect (F64(level) - wanted[i]).abs() < 10.0
        }
      }
    }
  }
}

test "a saved drawing is the line as it was at that moment, and comes as a PNG too" {
  set_time_limit(2m)
  tab = open_sheet()
  expect tab.is_disabled("Save drawing")
  write(tab, [spot(-1500, -900), spot(-1500, 900)])
  write(tab, [spot(-1000, 0), spot(10, 0)])
  choose(tab, "Flick")
  wait(4s)
  shown = ribbon(tab)
  tab.click("Save drawing")
  wait(1s)
  svg = tab.downloads()[0].text()
  expect tab.downloads()[0].name == "flourish.svg" and ribbon(tab).size > shown.size
  expect saved_paths(svg, "ribbon").flat_map(path => spots_on(path)[1..].list()) == shown[1..]
  expect saved_paths(svg, "writing").map(path => spots_on(path)) == [written_stroke(tab, 1)]

  tab.click("Get a PNG too")
  expect becomes_true(5s, () => tab.downloads().size == 2)
  png = tab.downloads()[1].body
  expect png[1..4] == "PNG".bytes and png.be32(16) == 2400 and png.be32(20) == 1754
  expect png.size > 50_000
}

test "an ink colors the line, and the drawing that's saved" {
  tab = open_with_dash()

  // The first piece is half a percent of the way from an ink's first shade to its second.
  expect tab.attribute(css(".ribbon path:first-child"), "stroke") == "rgb(22 26 57)"
  choose(tab, "Ember ink")
  expect tab.attribute(css(".ribbon path:first-child"), "stroke") == "rgb(42 18 16)"
  choose(tab, "Save drawing")
  expect tab.downloads()[0].text().contains("rgb(42,18,16)")
}

test "the halo marks the initial, apart from what's been stroked, and is saved with it" {
  tab = open_with_dash()
  expect (tab.attribute(css(".halo"), "d") else "").starts_with("M-2000 0L-1920 0L")
  slide(tab, spot(-400, 0), spot(400, 0))
  tab.pointer_up()
  wait(2s)
  halo = tab.attribute(css(".halo"), "d") else panic("there's no halo")
  expect halo.split('M').list()[1..].size == 2
  tab.click("Save drawing")
  expect saved_paths(tab.downloads()[0].text(), "ruling")[1] == halo
}

test "the dot on an i is in the PNG" {
  set_time_limit(2m)
  tab = open_sheet()
  write(tab, [spot(0, -500), spot(0, 1000)])
  write(tab, [spot(0, -1000)])
  tab.click("Save drawing")
  tab.click("Get a PNG too")
  expect becomes_true(5s, () => tab.downloads().size == 2)

  // The drawing is 8,920 wide, in 2,400 pixels.
  png = Png.of(tab.downloads()[1].body)
  ink = Color { red: 22, green: 26, blue: 56 }
  expect png.color_at(1200, 877) == ink and png.color_at(1300, 877) != ink
  expect png.color_at(1200, 608) == ink
}

test "the PNG has all the ink that the SVG has, however short a stroke is" {
  set_time_limit(2m)
  tab = open_sheet()
  for links in 0..=5 {
    start = spot(F64(links) * 900.0 - 3000.0, -1500)
    write(tab, [start, start + spot(0.6, 0.8) * (F64(links) * 80.0 + 20.0)])
  }

  write(tab, [spot(-3000, 0), spot(0, 1500), spot(3000, 0)])
  if each(false, true) { choose(tab, "Stroke") }
  expect_png_to_match_svg(tab)
}
