import test_tabs { BrowserTab, becomes_true, css, open_blank_tab, open_tab, wait }
import ./calligraphy { numbers_in, spots_on }
import ./sketch { spot }
import ./vector { Vector }

with test_tabs

fn open_sheet() -> BrowserTab {
  tab = open_tab("/")
  choose(tab, "Write your own")
  tab
}

fn point_at(tab: BrowserTab, at: Vector) { tab.point_at(css(".picture"), at.x, at.y) }

fn write(tab: BrowserTab, corners: [Vector]) {
  point_at(tab, corners[0])
  tab.pointer_down()
  for corner in corners[1..] { point_at(tab, corner) }
  tab.pointer_up()
  wait(100ms)
}

fn written_stroke(tab: BrowserTab, number: Int) -> List<Vector> {
  path = tab.attribute(css(".writing path:nth-child({number})"), "d") else panic("no such stroke")
  spots_on(path)
}

test "the pen leaves ink where it's been, and only while it's down" {
  tab = open_sheet()
  write(tab, [spot(-1000, 500), spot(1020, 500)])
  point_at(tab, spot(0, 0))
  stroke = written_stroke(tab, 1)
  expect stroke[0].distance(spot(-1000, 500)) < 15.0
  expect stroke[stroke.size - 1].distance(spot(1000, 500)) < 15.0
  expect tab.count(css(".writing path")) == 1
}

// Reads the living line back from the picture: its root, the middle of each link, and its tail.
fn ribbon(tab: BrowserTab) -> List<Vector> {
  transform = tab.attribute(css(".ribbon"), "transform") else panic("there's no ribbon")
  var spots = List<Vector>()
  for number in 1..=tab.count(css(".ribbon path")) {
    path = tab.attribute(css(".ribbon path:nth-child({number})"), "d") else panic("no such piece")
    piece = spots_on(path, transform: transform)
    if spots.pop() is some(end) { expect end == piece[0] }
    spots.extend(piece)
  }

  spots
}

fn gauge(tab: BrowserTab) -> Text { tab.texts(css(".gauge"))[0] }

test "a stroke that begins at once on the last one's tail is more writing, and not a flick" {
  tab = open_sheet()
  expect tab.is_disabled("Flick")
  write(tab, [spot(-1000, 0), spot(10, 0)])
  write(tab, [spot(0, 0), spot(0, 1000)])
  expect tab.count(css(".writing path")) == 2 and tab.count(css(".ribbon path")) == 0
}

test "flicking the tail sets the last stroke growing, until it's calmed" {
  tab = open_sheet()
  write(tab, [spot(-1500, -900), spot(-1500, 900)])
  write(tab, [spot(-1000, 0), spot(10, 0)])
  wait(1s)
  expect tab.is_visible(css(".tail")) and gauge(tab) == "0.00 m of 8 m"
  write(tab, [spot(0, 0), spot(300, -300)])
  wait(3s)
  tab.click("Calm")
  wait(100ms)

  // Each link is 2 mm, and there were 12 of them.
  links = ribbon(tab).size - 2
  expect links > 50 and gauge(tab) == "{(F64(links) * 0.002).to_fixed(2)} m of 8 m"
  expect ribbon(tab)[0].distance(spot(-1000, 0)) < 15.0
  expect tab.count(css(".writing path")) == 1
  expect written_stroke(tab, 1)[0].distance(spot(-1500, -900)) < 15.0
  wait(2s)
  expect ribbon(tab).size - 2 == links and tab.is_enabled("Flick")
}

// A line of 50 links, which is 10 cm, and is alive but not growing.
fn open_with_dash() -> BrowserTab {
  tab = open_sheet()
  write(tab, [spot(-2000, 0), spot(2020, 0)])
  choose(tab, "Stroke")
  tab
}

fn choose(tab: BrowserTab, button: Str) {
  tab.click(button)
  wait(100ms)
}

// Takes half a second over a straight gesture, and leaves the pointer down.
fn slide(tab: BrowserTab, from: Vector, to: Vector) {
  point_at(tab, from)
  tab.pointer_down()
  for step in 1..=10 {
    point_at(tab, from.toward(to, F64(step) / 10.0))
    wait(50ms)
  }
}

fn advice(tab: BrowserTab) -> Text { tab.texts(css(".advice"))[0] }

test "a part that's stroked glows and lengthens, even after the page has gone to sleep" {
  tab = open_with_dash()
  expect gauge(tab) == "0.10 m of 8 m" and tab.attribute("Stroke", "aria-pressed") == "true"
  wait(11s)
  slide(tab, spot(-400, 0), spot(400, 0))
  expect tab.attribute(css(".wet"), "d") != "" and tab.count(css(".fingertip")) == 1
  tab.pointer_up()
  wait(2s)
  expect tab.attribute(css(".wet"), "d") == "" and tab.count(css(".fingertip")) == 0
  expect ribbon(tab).size > 70 and ribbon(tab).any(at => at.y.abs() > 300.0)
}

test "the comb bends the line without lengthening it, and doesn't flick the tail" {
  tab = open_with_dash()
  choose(tab, "Comb")
  expect advice(tab) == "Drag through the curls to comb them." and not tab.is_visible(css(".tail"))
  slide(tab, spot(2000, 0), spot(2000, 900))
  expect tab.is_visible(css(".comb")) and ribbon(tab).any(at => at.y > 80.0)
  tab.pointer_up()
  wait(1s)
  expect gauge(tab) == "0.10 m of 8 m" and tab.is_visible("Flick")
}

test "a tap puts a pin on the line, and a second tap takes it out" {
  tab = open_with_dash()
  choose(tab, "Pin")
  write(tab, [spot(410, 60)])
  expect tab.attribute(css(".pin"), "transform") == "translate(400 0)"
  write(tab, [spot(410, 60)])
  expect tab.count(css(".pin")) == 0
}

fn right_edge(tab: BrowserTab) -> F64 { ribbon(tab).map(at => at.x).max() else panic("no line") }

test "dragging sideways squashes the line between two rulers, and it rebounds" {
  tab = open_sheet()
  write(tab, [spot(-1500, 0), spot(-1000, -900), spot(0, 900), spot(1000, -900), spot(1500, 0)])
  choose(tab, "Squash")
  before = right_edge(tab)
  slide(tab, spot(-2000, 0), spot(0, 0))
  wait(500ms)

  // The letter is centered on zero, and this drag takes 45% off its width.
  expect tab.count(css(".ruler")) == 2 and (right_edge(tab) - 0.55 * before).abs() < 60.0
  tab.pointer_up()
  wait(3s)
  expect tab.count(css(".ruler")) == 0 and (right_edge(tab) - before).abs() < 40.0
}

test "left to run, it bursts onto the desk, stays in view, stops at 8 m and can still be combed" {
  set_time_limit(10m)
  tab = open_with_dash()
  tab.set_frame_rate(30)
  choose(tab, "Flick")
  wait(20s)
  expect tab.count(css(".margin path")) == 64 and tab.count(css(".gilding path")) == 0
  expect ribbon(tab).all(at => at.x.abs() < 3800.0 and at.y.abs() < 2600.0)

  expect becomes_true(40s, () => tab.count(css(".tear")) > 0)

  // A tear takes five panels, or six if it's at the second from a corner.
  tear = (tab.attribute(css(".tear"), "transform") else "").replace("-", "")
  is_by_corner = tear.contains("(3200 2600)") or tear.contains("(3800 2000)")
  expect tab.count(css(".margin path")) == if is_by_corner { 58 } else { 59 }
  expect advice(tab) == "The margin has burst, and it's loose on the desk!"

  wait(45s)
  expect gauge(tab) == "8.00 m of 8 m" and tab.is_disabled("Flick")
  expect advice(tab).starts_with("That's all the ink there is.")
    and tab.count(css(".gilding path")) > 10
  wait(10s)
  before = ribbon(tab)
  [left, top, across, down] =
    numbers_in(tab.attribute(css(".picture"), "viewBox") else "") else panic("no view")
  expect before.size == 4002
    and before.count(at => at.x.abs() > 4200.0 or at.y.abs() > 3000.0) > 800
  expect before.all(at => left < at.x < left + across and top < at.y < top + down)

  choose(tab, "Comb")
  farthest = before.max_by(at => at.length()) else panic("no line")
  slide(tab, farthest, farthest * 0.85)
  after = ribbon(tab)
  expect after.size == 4002 and after.all(at => at.distance(farthest) > 200.0)
}

// The paths in one group of a saved drawing.
fn saved_paths(svg: Str, group: Str) -> List<Text> {
  rest = svg.cut_text("<g id=\"{group}\"").1 else panic("the drawing has no {group}")
  rest.cut_text("</g>").0.split_text(" d=\"").list()[1..].map(path => Text(path.cut('"').0))
}

test "a saved drawing is the line as it was at that moment, and comes as a PNG too" {
  tab = open_sheet()
  expect tab.is_disabled("Save drawing")
  write(tab, [spot(-1500, -900), spot(-1500, 900)])
  write(tab, [spot(-1000, 0), spot(10, 0)])
  choose(tab, "Flick")
  wait(4s)
  shown = ribbon(tab)
  tab.click("Save drawing")
  wait(1s)
  svg = tab.downloads()[0].text()
  expect tab.downloads()[0].name == "flourish.svg" and ribbon(tab).size > shown.size
  expect saved_paths(svg, "ribbon").flat_map(path => spots_on(path)[1..].list()) == shown[1..]
  expect saved_paths(svg, "writing").map(path => spots_on(path)) == [written_stroke(tab, 1)]

  tab.click("Get a PNG too")
  expect becomes_true(5s, () => tab.downloads().size == 2)
  png = tab.downloads()[1].body
  expect png[1..4] == "PNG".bytes and png.be32(16) == 2400 and png.be32(20) == 1754
  expect png.size > 50_000
}

test "Undo takes back a new sheet, a flick and a stroke of the pen, one at a time" {
  tab = open_sheet()
  write(tab, [spot(4400, 0), spot(4400, 500)])
  write(tab, [spot(-1500, -900), spot(-1500, 900)])
  write(tab, [spot(-1000, 0), spot(10, 0)])
  choose(tab, "Flick")
  wait(3s)
  choose(tab, "Calm")
  grown = gauge(tab)
  choose(tab, "Write your own")
  choose(tab, "Write your own")
  expect tab.count(css(".ink path")) == 0 and advice(tab).starts_with("Write your initial")

  choose(tab, "Undo")
  expect gauge(tab) == grown and grown != "0.00 m of 8 m"
  choose(tab, "Undo")
  expect tab.count(css(".writing path")) == 2 and tab.count(css(".ribbon path")) == 0
  choose(tab, "Undo")
  expect tab.count(css(".writing path")) == 1
  choose(tab, "Undo")
  expect tab.count(css(".ink path")) == 0
  choose(tab, "Undo")
  expect tab.count(css(".ribbon path")) == 96 and tab.is_disabled("Undo")
}

test "a second finger is ignored, and a touch that's cut off neither flicks nor sticks" {
  tab = open_blank_tab()
  tab.add_touch_screen()
  tab.visit("/")
  choose(tab, "Write your own")
  picture = css(".picture")
  tab.finger_down(picture, -1000.0, 0.0)
  tab.finger_down(picture, 0.0, 2000.0, finger: 2)
  tab.finger_move(picture, 1000.0, 2000.0, finger: 2)
  tab.finger_up(finger: 2)
  tab.finger_move(picture, 20.0, 0.0)
  tab.finger_up()
  wait(1s)
  expect tab.count(css(".writing path")) == 1
    and written_stroke(tab, 1).all(at => at.y.abs() < 15.0)

  tab.finger_down(picture, 0.0, 0.0)
  tab.finger_move(picture, 0.0, 400.0)
  tab.cancel_touch()
  wait(2s)
  expect gauge(tab) == "0.02 m of 8 m" and tab.is_visible("Flick")
  tab.finger_down(picture, -40.0, 0.0)
  tab.finger_up()
  wait(100ms)
  expect tab.is_visible("Calm")
}

test "an ink colors the line, and the drawing that's saved" {
  tab = open_with_dash()

  // The first piece is half a percent of the way from an ink's first shade to its second.
  expect tab.attribute(css(".ribbon path:first-child"), "stroke") == "rgb(22 26 57)"
  choose(tab, "Ember ink")
  expect tab.attribute(css(".ribbon path:first-child"), "stroke") == "rgb(42 18 16)"
  choose(tab, "Save drawing")
  expect tab.downloads()[0].text().contains("rgb(42,18,16)")
}

test "the page opens on a letter at rest, whose tail says to flick it" {
  tab = open_tab("/")
  wait(1s)
  length = gauge(tab)
  wait(1s)
  expect gauge(tab) == length and ribbon(tab).size > 300 and tab.is_visible("flick me")
  expect tab.is_disabled("Undo")
  write(tab, [ribbon(tab).last() else panic("no tail")])
  wait(1s)
  expect gauge(tab) != length and not tab.is_visible("flick me")
}

test "a borrowed letter is ready to flick, even if the comb was in hand" {
  tab = open_tab("/")
  choose(tab, "Comb")
  tab.click("Borrow a letter")
  choose(tab, "H")
  expect tab.count(css(".writing path")) == 3 and not tab.is_visible("Z")
  write(tab, [written_stroke(tab, 3).last() else panic("no tail")])
  expect tab.count(css(".writing path")) == 2 and tab.is_visible("Calm")
}

test "pressing the tail's label flicks it too" {
  tab = open_tab("/")
  wait(100ms)
  choose(tab, css(".label text"))
  expect tab.is_visible("Calm")
}

test "the keyboard alone can write a stroke, pin it, flick it and undo that" {
  tab = open_sheet()
  for key in ["f", "3", "ctrl+s"] { tab.press(key) }
  tab.focus(css(".picture"))
  tab.key_down("space")
  for _ in 0..8 { tab.press("right") }
  tab.key_up("space")
  wait(100ms)
  expect tab.downloads().is_empty() and tab.count(css(".ribbon path")) == 0
  expect written_stroke(tab, 1).max_by(at => at.x) is some(end) and end.distance(spot(960, 0)) < 5.0

  for key in ["3", "left", "left", "space", "f"] { tab.press(key) }
  wait(1s)
  expect tab.attribute(css(".pin"), "transform") == "translate(720 0)" and tab.is_visible("Calm")
  tab.press("ctrl+z")
  wait(100ms)
  expect gauge(tab) == "0.02 m of 8 m" and tab.is_visible("Flick") and tab.count(css(".pin")) == 1
}

test "a squash ends if the focus leaves while Space is down, or if the tool is changed" {
  tab = open_with_dash()
  choose(tab, "Squash")
  tab.focus(css(".picture"))
  tab.key_down("space")
  wait(500ms)
  expect tab.count(css(".ruler")) == 2
  tab.focus("Save drawing")
  wait(100ms)
  expect tab.count(css(".ruler")) == 0 and tab.count(css(".cursor")) == 0
  tab.key_up("space")

  slide(tab, spot(0, 500), spot(0, 900))
  expect tab.count(css(".ruler")) == 2
  tab.press("2")
  wait(100ms)
  expect tab.count(css(".ruler")) == 0 and tab.count(css(".comb")) == 0
}

test "on a phone the sheet stands upright, and every control is in view" {
  tab = open_blank_tab()
  tab.resize(360, 720)
  tab.visit("/")
  wait(100ms)
  paper = tab.bounding_box(css(".paper"))
  expect paper.height > paper.width > 300.0
  for (width, height) in [(360, 720), (844, 390)] {
    tab.resize(width, height)
    for box in tab.bounding_boxes(css(".desk :is(.actions, .toolbar) button")) {
      expect box.x >= 0.0 and box.x + box.width <= F64(width) and box.y + box.height <= F64(height)
    }
  }
}

test "the halo marks the initial, apart from what's been stroked, and is saved with it" {
  tab = open_with_dash()
  expect (tab.attribute(css(".halo"), "d") else "").starts_with("M-2000 0L-1920 0L")
  slide(tab, spot(-400, 0), spot(400, 0))
  tab.pointer_up()
  wait(2s)
  halo = tab.attribute(css(".halo"), "d") else panic("there's no halo")
  expect halo.split('M').list()[1..].size == 2
  tab.click("Save drawing")
  expect saved_paths(tab.downloads()[0].text(), "ruling")[1] == halo
}

test "a long scribble runs the pen dry, and can still be flicked" {
  tab = open_sheet()
  write(tab, List.filled_by(14, i => spot(F64(i % 2) * 6000.0 - 3000.0, F64(i) * 300.0 - 2000.0)))
  write(tab, [spot(0, 2300), spot(900, 2300)])
  expect advice(tab).starts_with("The pen has run dry.") and tab.count(css(".writing path")) == 1
  choose(tab, "Flick")
  expect gauge(tab).starts_with("1.6") and tab.is_visible("Calm")
}
