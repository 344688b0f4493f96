// Reads back the drawings that a visitor has saved. The page tests share these.
import test_tabs { BrowserTab, becomes_true }
import ./calligraphy { numbers_in, spots_on }
import ./drawing { values_of }
import ./inks { Color }
import ./pixels { Png }
import ./samples { spot }
import ./vector { Vector }

pub fn saved_group(svg: Str, group: Str) -> Text {
  rest = svg.cut_text("<g id=\"{group}\"").1 else panic("the drawing has no {group}")
  rest.cut_text("</g>").0
}

pub fn saved_paths(svg: Str, group: Str) -> List<Text> { values_of("d", saved_group(svg, group)) }

pub data Saved { svg: Text, png: Png, corner: Vector, scale: F64 }

// The sheet is a landscape one.
pub fn save_both_ways(tab: BrowserTab) -> Saved {
  tab.click("Save drawing")
  tab.click("Get a PNG too")
  expect becomes_true(5s, () => tab.downloads().size == 2)
  (svg, png) = (tab.downloads()[0].text(), Png.of(tab.downloads()[1].body))
  [left, top, width, _] = numbers_in(values_of("viewBox", svg)[0]) else panic("it has no view")
  Saved { svg, png, corner: spot(left, top), scale: 2400.0 / width }
}

pub fn png_color(saved: Saved, at: Vector) -> Color {
  pixel = ((at - saved.corner) * saved.scale - spot(0.5, 0.5)).rounded()
  saved.png.color_at(pixel.x, pixel.y)
}

// How far off the paper a spot is. This is negative on it.
pub fn beyond_paper(at: Vector) -> F64 { max(at.x.abs() - 4200.0, at.y.abs() - 3000.0) }

// Saves the sheet both ways, and looks in the PNG for each spot of ink that the SVG has.
pub fn expect_png_to_match_svg(tab: BrowserTab) {
  saved = save_both_ways(tab)
  for group in ["writing", "ribbon", "gilding"] {
    colors = values_of("stroke", saved_group(saved.svg, group))
    for number, path in saved_paths(saved.svg, group) {
      wanted = numbers_in(colors[number].replace("rgb(", "").replace(")", "").replace(",", " "))
      for at in spots_on(path) {
        // Gilding shows on the desk and ink on the paper, and a pixel at the edge has some of each.
        outside = beyond_paper(at)
        if (if group == "gilding" { outside } else { -outside }) < 15.0 { continue }
        found = png_color(saved, at)

        // Where two pieces join, either one's color will do.
        for i, level in [found.red, found.green, found.blue] {
          expect (F64(level) - wanted[i]).abs() < 10.0
        }
      }
    }
  }
}
