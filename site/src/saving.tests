import test_tabs { BrowserTab, becomes_true, css, wait }
import ./calligraphy { numbers_in, spots_on }
import ./downloads {
  beyond_paper, expect_png_to_match_svg, png_color, save_both_ways, saved_group, saved_paths,
}
import ./drawing { values_of }
import ./inks { Color }
import ./pixels { Png }
import ./samples { spot }
import ./scene { Scene }
import ./sheet
import ./vector { Vector }
import ./visitor {
  borrow, choose, gauge, open_r, open_sheet, open_window, open_with_dash, ribbon, slide, write,
  written_stroke,
}

with test_tabs

test "a saved drawing is the line as it was at that moment, and comes as a PNG too" {
  set_time_limit(2m)
  tab = open_sheet()
  expect tab.is_disabled("Save drawing")
  write(tab, [spot(-1500, -900), spot(-1500, 900)])
  write(tab, [spot(-1000, 0), spot(10, 0)])
  choose(tab, "Flick")
  wait(4s)
  shown = ribbon(tab)
  tab.click("Save drawing")
  wait(1s)
  svg = tab.downloads()[0].text()
  expect tab.downloads()[0].name == "flourish.svg" and ribbon(tab).size > shown.size
  expect saved_paths(svg, "ribbon").flat_map(path => spots_on(path)[1..].list()) == shown[1..]
  expect saved_paths(svg, "writing").map(path => spots_on(path)) == [written_stroke(tab, 1)]

  tab.click("Get a PNG too")
  expect becomes_true(5s, () => tab.downloads().size == 2)
  png = tab.downloads()[1].body
  expect png[1..4] == "PNG".bytes and png.be32(16) == 2400 and png.be32(20) == 1754
  expect png.size > 50_000
}

test "an ink colors the line, and the drawing that's saved" {
  tab = open_with_dash()

  // The first piece is half a percent of the way from an ink's first shade to its second.
  expect tab.attribute(css(".ribbon path:first-child"), "stroke") == "rgb(22 26 57)"
  choose(tab, "Ember ink")
  expect tab.attribute(css(".ribbon path:first-child"), "stroke") == "rgb(42 18 16)"
  choose(tab, "Save drawing")
  expect tab.downloads()[0].text().contains("rgb(42,18,16)")
}

test "the halo marks the initial, apart from what's been stroked, and is saved with it" {
  tab = open_with_dash()
  expect (tab.attribute(css(".halo"), "d") else "").starts_with("M-2000 0L-1920 0L")
  slide(tab, spot(-400, 0), spot(400, 0))
  tab.pointer_up()
  wait(2s)
  halo = tab.attribute(css(".halo"), "d") else panic("there's no halo")
  expect halo.split('M').list()[1..].size == 2
  tab.click("Save drawing")
  expect saved_paths(tab.downloads()[0].text(), "ruling")[1] == halo
}

test "the dot on an i is in the PNG" {
  set_time_limit(2m)
  tab = open_sheet()
  write(tab, [spot(0, -500), spot(0, 1000)])
  write(tab, [spot(0, -1000)])
  tab.click("Save drawing")
  tab.click("Get a PNG too")
  expect becomes_true(5s, () => tab.downloads().size == 2)

  // The drawing is 8,920 wide, in 2,400 pixels.
  png = Png.of(tab.downloads()[1].body)
  ink = Color { red: 22, green: 26, blue: 56 }
  expect png.color_at(1200, 877) == ink and png.color_at(1300, 877) != ink
  expect png.color_at(1200, 608) == ink
}

test "the PNG has all the ink that the SVG has, however short a stroke is" {
  set_time_limit(2m)
  tab = open_sheet()
  for links in 0..=5 {
    start = spot(F64(links) * 900.0 - 3000.0, -1500)
    write(tab, [start, start + spot(0.6, 0.8) * (F64(links) * 80.0 + 20.0)])
  }

  write(tab, [spot(-3000, 0), spot(0, 1500), spot(3000, 0)])
  if each(false, true) { choose(tab, "Stroke") }
  expect_png_to_match_svg(tab)
}

// Each run of a path, as the spots that its numbers give.
fn runs_of(path: Str) -> List<List<Vector>> {
  path.split('M').list()[1..].map(run => {
    numbers = numbers_in(run.replace("L", " ").replace("Q", " "))
    List.filled_by(numbers.size / 2, at => spot(numbers[2 * at], numbers[2 * at + 1]))
  })
}

fn distance_to(runs: [List<Vector>], at: Vector) -> F64 {
  var least = F64.infinity()
  for run in runs {
    for i in 1..run.size {
      least = min(least, at.distance_to_segment(run[i - 1], run[i]))
    }
  }

  least
}

// Dry ink walls off a corner of the sheet, and the living stroke lines the margin there. So the
// tear is beside a part that has its halo, which a pin then drags out onto the desk.
fn open_with_halo_through_a_tear() -> BrowserTab {
  tab = open_sheet()
  write(tab, [spot(0, 2900), spot(0, -400), spot(4000, -400)])
  write(tab, [spot(250, 2450), spot(3650, 2450), spot(3650, -150), spot(2400, 1000)])
  choose(tab, "Flick")
  expect becomes_true(30s, () => tab.count(css(".tear")) > 0)
  choose(tab, "Calm")
  choose(tab, "Pin")
  wait(1s)

  transform = tab.attribute(css(".tear"), "transform") else panic("there's no tear")
  [x, y, degrees] = numbers_in(
    transform.replace("translate(", "").replace("rotate(", "").replace(")", "")
  ) else panic("the tear has no place")
  (tear, outward) = (spot(x, y), spot(degrees.to_radians().cos(), degrees.to_radians().sin()))
  haloed = runs_of(tab.attribute(css(".halo"), "d") else "").filter(run => run.size > 2)
  nearest = haloed.flat_map(run => run).min_by(at => at.distance(tear)) else panic("no halo")
  slide(tab, nearest, tear + outward * 700.0)
  wait(3s)
  tab.pointer_up()
  wait(1s)
  tab
}

fn expect_color(found: Color, under: [Int; 3], halo_opacity: F64) {
  halo = [0xf1, 0xd3, 0x89]
  for i, level in [found.red, found.green, found.blue] {
    expect F64(level).is_near(F64(under[i]) + F64(halo[i] - under[i]) * halo_opacity, 3.0)
  }
}

test "the PNG has the SVG's margin and tears, and its halo on both sides of the paper's edge" {
  set_time_limit(5m)
  (paper, desk, rule) = ([0xf8, 0xf0, 0xde], [0x17, 0x35, 0x37], [0xcf, 0x6a, 0x5a])
  tab = open_with_halo_through_a_tear()
  saved = save_both_ways(tab)
  expect not saved.svg.contains("rgba(")

  ruling = saved_group(saved.svg, "ruling")
  [panels, halo] = values_of("d", ruling).map(runs_of) else panic("there should be two marks")
  opacities = numbers_in(values_of("stroke-opacity", ruling).join(" "))
  opacity = opacities[1]
  expect values_of("stroke", ruling) == ["#cf6a5a", "#f1d389"]
  expect opacities[0] == 1.0 and opacity >= 0.25
  expect tab.attribute(css(".halo"), "stroke-opacity") == "{opacity}"
  ink = (saved_paths(saved.svg, "ribbon") + saved_paths(saved.svg, "writing")).map(
    path => spots_on(path)
  )

  // Each panel of a whole margin is looked for along its curve, wherever the view of it is clear.
  var standing = 0, torn = 0
  for whole in Scene.blank(sheet.landscape).panels.flat_map(panel => runs_of(panel.path)) {
    panel = panels.first_where(run => run[0] == whole[0])
    curve = panel else whole
    (from, bow, to) = (curve[0], curve[1], curve[2])
    for share in [0.1, 0.3, 0.5, 0.7, 0.9] {
      at = from.toward(bow, share).toward(bow.toward(to, share), share)
      from_halo = distance_to(halo, at)
      if distance_to(ink, at) < 75.0 or 125.0 < from_halo < 145.0 { continue }
      under = if panel is none { paper } else { rule }
      expect_color(png_color(saved, at), under, if from_halo < 135.0 { opacity } else { 0.0 })
      if panel is none { torn += 1 } else { standing += 1 }
    }
  }

  expect standing > 250 and torn > 0

  // The halo reaches 135 to each side of its line, and shows where there's no ink over it.
  var on_paper = 0, on_desk = 0
  for center in halo.flat_map(run => run).filter(at => beyond_paper(at) > -250.0) {
    for at in [spot(100, 0), spot(0, 100), spot(-100, 0), spot(0, -100)].map(way => center + way) {
      if distance_to(ink, at) < 75.0 or beyond_paper(at).abs() < 15.0 { continue }
      if distance_to(panels, at) < 75.0 { continue }
      is_on_paper = beyond_paper(at) < 0.0
      expect_color(png_color(saved, at), if is_on_paper { paper } else { desk }, opacity)
      if is_on_paper { on_paper += 1 } else { on_desk += 1 }
    }
  }

  expect on_paper > 0 and on_desk > 0
}

fn sheet_size(tab: BrowserTab) -> Text {
  ["width", "height"].map(side => tab.attribute(css(".paper"), side) else "").join(" by ")
}

test "only a new sheet takes the window's shape, and a tall one is saved tall" {
  set_time_limit(2m)
  (wide, tall) = ("8400 by 6000", "6000 by 8400")
  tab = open_window(1280, 800, has_touch: false)
  tab.resize(390, 844)
  wait(1s)
  expect sheet_size(tab) == wide

  borrow(tab, "K")
  expect sheet_size(tab) == tall
  tab.click("Save drawing")
  tab.click("Get a PNG too")
  expect becomes_true(5s, () => tab.downloads().size == 2)
  png = tab.downloads()[1].body
  expect png.be32(16) == 1754 and png.be32(20) == 2400

  choose(tab, "Undo")
  expect gauge(tab) == "0.73 m of 8 m" and sheet_size(tab) == wide
}

test "Fern and Soot color the R's stem on the page and in the SVG, and aren't steps for Undo" {
  tab = open_r()
  for number, (ink, levels) in [("Fern ink", "17 35 29"), ("Soot ink", "22 21 26")] {
    choose(tab, ink)
    choose(tab, "Save drawing")
    saved = saved_group(tab.downloads()[number].text(), "writing")
    expect tab.attribute(css(".writing path"), "stroke") == "rgb({levels})"
    expect values_of("stroke", saved) == ["rgb({levels.replace(" ", ",")})"]
    expect tab.is_disabled("Undo")
  }
}
