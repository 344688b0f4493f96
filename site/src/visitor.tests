// What a visitor does on the page, and reads from it. The page tests share these.
import test_tabs { BoundingBox, BrowserTab, becomes_true, css, open_blank_tab, open_tab, wait }
import ./calligraphy { spots_on }
import ./samples { spot }
import ./vector { Vector }

// This is 2.5 cm from the top and the right of the margin, where the opening R leaves bare paper.
pub const bare_corner = spot(2800, -1600)

pub fn open_r() -> BrowserTab {
  tab = open_tab("/")
  wait(100ms)
  tab
}

pub fn open_window(width: Int, height: Int, has_touch: Bool = true) -> BrowserTab {
  tab = open_blank_tab()
  if has_touch { tab.add_touch_screen() }
  tab.resize(width, height)
  tab.visit("/")
  wait(100ms)
  tab
}

pub fn open_sheet() -> BrowserTab {
  tab = open_tab("/")
  choose(tab, "Write your own")
  tab
}

pub fn point_at(tab: BrowserTab, at: Vector) { tab.point_at(css(".picture"), at.x, at.y) }

pub fn write(tab: BrowserTab, corners: [Vector]) {
  point_at(tab, corners[0])
  tab.pointer_down()
  for corner in corners[1..] { point_at(tab, corner) }
  tab.pointer_up()
  wait(100ms)
}

pub fn written_stroke(tab: BrowserTab, number: Int) -> List<Vector> {
  path = tab.attribute(css(".writing path:nth-child({number})"), "d") else panic("no such stroke")
  spots_on(path)
}

// Reads the living line back from the picture: its root, the middle of each link, and its tail.
pub fn ribbon(tab: BrowserTab) -> List<Vector> {
  transform = tab.attribute(css(".ribbon"), "transform") else panic("there's no ribbon")
  var spots = List<Vector>()
  for number in 1..=tab.count(css(".ribbon path")) {
    path = tab.attribute(css(".ribbon path:nth-child({number})"), "d") else panic("no such piece")
    piece = spots_on(path, transform: transform)
    if spots.pop() is some(end) { expect end == piece[0] }
    spots.extend(piece)
  }

  spots
}

pub fn gauge(tab: BrowserTab) -> Text { tab.texts(css(".gauge"))[0] }

// A line of 50 links, which is 10 cm, and is alive but not growing.
pub fn open_with_dash() -> BrowserTab {
  tab = open_sheet()
  write(tab, [spot(-2000, 0), spot(2020, 0)])
  choose(tab, "Stroke")
  tab
}

pub fn choose(tab: BrowserTab, button: Str) {
  tab.click(button)
  wait(100ms)
}

pub fn borrow(tab: BrowserTab, letter: Str) {
  tab.click("Borrow a letter")
  choose(tab, letter)
}

// Takes half a second over a straight gesture, and leaves the pointer down.
pub fn slide(tab: BrowserTab, from: Vector, to: Vector) {
  point_at(tab, from)
  tab.pointer_down()
  for step in 1..=10 {
    point_at(tab, from.toward(to, F64(step) / 10.0))
    wait(50ms)
  }
}

pub fn advice(tab: BrowserTab) -> Text { tab.texts(css(".advice"))[0] }

pub const slider = "Wind back"

pub fn wind(tab: BrowserTab, key: Str) {
  tab.press_in(slider, key)
  wait(50ms)
}

pub fn is_at_now(tab: BrowserTab) -> Bool {
  is_at_right_end = tab.value(slider) == tab.attribute(slider, "max")
  expect is_at_right_end == not advice(tab).starts_with("It's wound back.")
  is_at_right_end
}

pub fn meters(tab: BrowserTab) -> F64 { gauge(tab).cut(' ').0.to_float() else panic("no length") }

// Returns the gauge's reading at the first tear.
pub fn run_to_8_m(tab: BrowserTab) -> F64 {
  tab.set_frame_rate(30)
  expect becomes_true(40s, () => tab.count(css(".tear")) > 0)
  at_tear = meters(tab)
  wait(25s)
  expect becomes_true(30s, () => meters(tab) == 8.0)
  at_tear
}

pub fn reload_asks(tab: BrowserTab) -> Bool {
  tab.reload()
  tab.browser_messages() == ["Leave site?"]
}

// These are the inks, the five buttons beside them, Flick, the five tools and the winder's two.
pub const every_control = ".desk :is(.actions, .trays) :is(button, input):not(.letters *)"

pub fn expect_in_view(box: BoundingBox, width: Int, height: Int) {
  expect 0.0 <= box.x and box.x + box.width <= F64(width)
  expect 0.0 <= box.y and box.y + box.height <= F64(height)
}

// Each control and the advice are in the window, off the sheet and clear of each other. The tools
// are in their tray, and they and the slider are wide enough for a finger.
pub fn expect_controls_in_view(tab: BrowserTab, width: Int, height: Int) {
  (paper, tray) = (tab.bounding_box(css(".paper")), tab.bounding_box(css(".toolbar")))
  boxes = tab.bounding_boxes(css(".desk :is(button, input, .advice)"))
  expect tab.bounding_boxes(css(every_control)).size == 17
  for number, box in boxes {
    expect_in_view(box, width, height)
    expect not box.overlaps(paper) and boxes[..number].all(other => not other.overlaps(box))
  }

  expect_in_view(tray, width, height)
  expect not tray.overlaps(paper)
  expect tray.width > 150.0 and tab.bounding_box(slider).width > 150.0
  for box in tab.bounding_boxes(css(".toolbar button")) {
    expect tray.x < box.x and box.x + box.width < tray.x + tray.width and box.width > 36.0
  }
}
