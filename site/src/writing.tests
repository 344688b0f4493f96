// The Pen tool, on the page.
import test_tabs { BrowserTab, css, wait }
import ./calligraphy { numbers_in, spots_on }
import ./downloads { expect_png_to_match_svg, saved_group, saved_paths }
import ./drawing { values_of }
import ./samples { spot }
import ./vector { Vector }
import ./visitor {
  advice, bare_corner, borrow, choose, expect_controls_in_view, gauge, is_at_now, meters, open_r,
  open_sheet, open_window, point_at, reload_asks, ribbon, run_to_8_m, slide, wind, write,
  written_stroke,
}

with test_tabs

const dash_start = bare_corner - spot(600, 0)
const dash_end = bare_corner + spot(600, 0)

const pen_advice = "Drag to write, or tap for a dot. The curls will go around it."

fn chosen_tools(tab: BrowserTab) -> List<Text> { tab.texts(css(`.toolbar [aria-pressed="true"]`)) }

// The dry strokes that are shown, apart from the first, which is the stem of the R or the K.
fn writing(tab: BrowserTab) -> List<List<Vector>> {
  List.filled_by(tab.count(css(".writing path")) - 1, at => written_stroke(tab, at + 2))
}

// The ink trails the pen by up to 2 mm.
fn runs_along(stroke: [Vector], from: Vector, to: Vector) -> Bool {
  stroke[0].distance(from) < 15.0
    and stroke[stroke.size - 1].distance(to) < 95.0
    and stroke.all(at => at.distance_to_segment(from, to) < 15.0)
}

test "Pen writes a dash and a dot beside the R, and each is a step for Undo" {
  set_time_limit(2m)
  tab = open_r()
  expect tab.is_visible(css(".tail")) and chosen_tools(tab) == ["Stroke"]
  tab.press("5")
  wait(100ms)
  expect chosen_tools(tab) == ["Pen"] and not tab.is_visible(css(".tail"))
  expect advice(tab) == pen_advice and tab.is_disabled("Undo")

  slide(tab, dash_start, dash_end)
  [dash] = writing(tab) else panic("the dash doesn't show")
  expect runs_along(dash, dash_start, dash_end)
  tab.pointer_up()
  wait(1s)
  expect writing(tab) == [dash] and gauge(tab) == "0.73 m of 8 m" and tab.is_visible("Flick")

  write(tab, [bare_corner + spot(0, 600)])
  dot = writing(tab)[1]
  expect dot.all(at => at.distance(bare_corner + spot(0, 600)) < 15.0)
  choose(tab, "Undo")
  expect writing(tab) == [dash]
  choose(tab, "Undo")
  expect writing(tab) == [] and tab.is_disabled("Undo")
  choose(tab, "Redo")
  choose(tab, "Redo")
  expect writing(tab) == [dash, dot]
}

test "a reload asks after writing, but not after choosing Pen and pressing on the desk" {
  tab = open_r()
  choose(tab, "Pen")
  start = each(dash_start, spot(4350, -1600))
  write(tab, [start, dash_end])
  has_written = start == dash_start
  expect tab.is_enabled("Undo") == has_written and writing(tab).is_empty() != has_written
  expect reload_asks(tab) == has_written
}

fn saved_writing(svg: Str) -> List<List<Vector>> {
  saved_paths(svg, "writing")[1..].map(path => spots_on(path))
}

test "a ring stays put and bare through a run to 8 m, is saved, and goes when it's wound back" {
  set_time_limit(15m)
  tab = open_r()
  choose(tab, "Pen")
  write(tab, List.filled_by(39, i => {
    angle = (F64(i) * 10.0).to_radians()
    bare_corner + spot(angle.cos(), angle.sin()) * 600.0
  }))

  [ring] = writing(tab) else panic("there should be one stroke")
  choose(tab, "Flick")
  _ = run_to_8_m(tab)
  expect ribbon(tab).any(at => at.distance(bare_corner) < 900.0)

  // The halo has a piece for each of the ring's links.
  halo = (tab.attribute(css(".halo"), "d") else "").split('M').list()[1..].filter(piece => {
    [x, y] = numbers_in(piece.cut('L').0) else panic("not a point")
    spot(x, y).distance(bare_corner).is_near(600.0, 20.0)
  })

  expect halo.size == ring.size - 1 and tab.attribute(css(".halo"), "stroke-opacity") == "1"
  for tool in ["Comb", "Squash"] {
    expect writing(tab) == [ring] and ribbon(tab).all(at => at.distance(bare_corner) > 590.0)
    choose(tab, tool)
    slide(tab, spot(1000, 0), bare_corner)
    tab.pointer_up()
    wait(2s)
  }

  expect writing(tab) == [ring] and ribbon(tab).all(at => at.distance(bare_corner) > 590.0)
  choose(tab, "Ember ink")
  expect_png_to_match_svg(tab)
  svg = tab.downloads()[0].text()
  expect saved_writing(svg) == [ring]
  expect values_of("stroke", saved_group(svg, "writing")) == ["rgb(42,18,16)", "rgb(42,18,16)"]

  choose(tab, "Before the burst")
  expect writing(tab) == [ring] and not is_at_now(tab)
  wind(tab, "home")
  choose(tab, "Save drawing")
  expect writing(tab) == [] and saved_writing(tab.downloads()[2].text()) == []
  choose(tab, "Pen")
  expect not is_at_now(tab)
  write(tab, [dash_start, dash_end])
  [dash] = writing(tab) else panic("there should be one stroke")
  expect runs_along(dash, dash_start, dash_end) and is_at_now(tab)
  choose(tab, "Undo")
  expect gauge(tab) == "8.00 m of 8 m" and writing(tab) == [ring]
}

test "a running line goes on growing while Pen writes, and a stroke that's cut off is kept" {
  set_time_limit(2m)
  tab = open_r()
  root = ribbon(tab)[0]
  tab.click("Flick")
  choose(tab, "Pen")
  before = meters(tab)
  slide(tab, dash_start, bare_corner)
  during = meters(tab)
  expect during > before and tab.is_visible("Calm")

  is_cut_off = each(false, true)
  if is_cut_off { tab.press("2") }
  point_at(tab, dash_end)
  wait(100ms)
  expect tab.count(css(".comb")) == 0
  tab.pointer_up()
  wait(1s)
  [dash] = writing(tab) else panic("there should be one stroke")
  expect runs_along(dash, dash_start, if is_cut_off { bare_corner } else { dash_end })
  expect meters(tab) > during and tab.is_visible("Calm") and ribbon(tab)[0] == root
}

fn write_upright(tab: BrowserTab, number: Int) {
  x = 3600.0 - 80.0 * F64(number - 1)
  write(tab, [spot(x, -2400), spot(x, 2400)])
}

test "the pen is empty at 1.6 m with the initial, and Undo gives its ink back" {
  set_time_limit(2m)
  tab = open_r()
  choose(tab, "Pen")
  for number in 1..=10 { write_upright(tab, number) }
  expect advice(tab) == pen_advice and writing(tab).size == 10
  expect runs_along(writing(tab)[9], spot(2880, -2400), spot(2880, 2400))

  for number in 11..=13 { write_upright(tab, number) }
  lines = writing(tab)
  write(tab, [spot(2200, -2000)])
  expect advice(tab) == "The pen has run dry." and lines.size == 12 and writing(tab) == lines
  choose(tab, "Comb")
  expect advice(tab) == "Drag through the curls to comb them."

  choose(tab, "Pen")
  choose(tab, "Undo")
  expect writing(tab) == lines[..11] and advice(tab) == pen_advice
  write(tab, [spot(2200, -2000)])
  expect writing(tab).size == 12 and gauge(tab) == "0.73 m of 8 m"
}

test "until a line is alive, Pen shows as chosen, and choosing it changes nothing" {
  set_time_limit(2m)
  tab = open_sheet()
  expect chosen_tools(tab) == ["Pen"] and tab.is_enabled("Pen") and tab.is_disabled("Comb")
  write(tab, [spot(-2000, -1200), spot(-2000, 800), spot(-900, 800)])
  choose(tab, "Pen")

  // It doesn't even cut off a stroke.
  slide(tab, spot(0, 0), spot(600, 0))
  tab.press("5")
  point_at(tab, spot(1220, 0))
  tab.pointer_up()
  wait(1s)
  expect tab.count(css(".ribbon path")) == 0 and chosen_tools(tab) == ["Pen"]
  expect advice(tab).starts_with("Add another stroke")
  expect runs_along(written_stroke(tab, 2), spot(0, 0), spot(1220, 0))
  expect tab.bounding_box(css(".tail circle:not(.ripple)"))
    .overlaps(tab.bounding_box(css(".writing path:nth-child(2)")))

  choose(tab, "Flick")
  wait(1s)
  expect chosen_tools(tab) == ["Stroke"] and tab.count(css(".writing path")) == 1
  expect ribbon(tab)[0].distance(spot(0, 0)) < 15.0 and meters(tab) > 0.05
}

test "a box that's drawn beside a borrowed K stays dry, and the K grows" {
  set_time_limit(2m)
  tab = open_r()
  borrow(tab, "K")
  root = written_stroke(tab, 2)[0]
  tab.click("Comb")
  wait(each(0s, 100ms))
  choose(tab, "Pen")
  length = meters(tab)
  write(
    tab,
    [(-1, -1), (1, -1), (1, 1), (-1, 1), (-1, -1)].map(
      ((x, y)) => bare_corner + spot(F64(x), F64(y)) * 400.0
    ),
  )
  [box] = writing(tab) else panic("there should be one stroke")
  expect box.size > 35 and meters(tab) == length

  choose(tab, "Flick")
  wait(3s)
  expect writing(tab) == [box] and ribbon(tab)[0] == root and meters(tab) > length + 0.1
  expect chosen_tools(tab) == ["Pen"]
}

type Revival = redo | button | tail

test "after an Undo to before it was alive, Redo keeps Pen chosen, and a flick takes up Stroke" {
  set_time_limit(2m)
  tab = open_r()
  borrow(tab, "K")
  for button in ["Comb", "Pen", "Undo"] { choose(tab, button) }
  expect chosen_tools(tab) == ["Pen"] and tab.is_visible(css(".tail"))
  revival = each(Revival.all)
  match revival {
    :redo => choose(tab, "Redo")
    :button => choose(tab, "Flick")
    :tail => write(tab, [written_stroke(tab, 2).last() else panic("no tail")])
  }

  expect chosen_tools(tab) == [if revival == :redo { "Pen" } else { "Stroke" }]
  expect writing(tab) == [] and tab.is_visible("Calm") == (revival != :redo)
}

test "in every window the five tools are in view and off the sheet, and a finger or keys can write" {
  set_time_limit(2m)
  (width, height) = each((320, 640), (844, 390), (1280, 800), (820, 1180), (1090, 800))
  tab = open_window(width, height)
  tab.tap("Pen")
  wait(100ms)
  expect tab.texts(css(".toolbar button")) == ["Flick", "Stroke", "Comb", "Pin", "Squash", "Pen"]
  expect_controls_in_view(tab, width, height)

  // The bottom left of either sheet is bare.
  picture = css(".picture")
  tab.finger_down(picture, -2400.0, 2300.0)
  tab.finger_move(picture, -1400.0, 2300.0)
  tab.finger_up()
  tab.focus(picture)
  for key in List.filled(20, "left") + List.filled(16, "down") { tab.press(key) }
  tab.key_down("space")
  for _ in 0..8 { tab.press("right") }
  tab.key_up("space")
  wait(100ms)
  [by_finger, by_keys] = writing(tab) else panic("there should be two strokes")
  expect runs_along(by_finger, spot(-2400, 2300), spot(-1400, 2300))
  expect runs_along(by_keys, spot(-2400, 1920), spot(-1440, 1920))
}
