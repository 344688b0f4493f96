// What a visitor does on the page, and reads from it. The page tests share these.
import test_tabs { BrowserTab, css, open_tab, wait }
import ./calligraphy { spots_on }
import ./sketch { spot }
import ./vector { Vector }

pub fn open_sheet() -> BrowserTab {
  tab = open_tab("/")
  choose(tab, "Write your own")
  tab
}

pub fn point_at(tab: BrowserTab, at: Vector) { tab.point_at(css(".picture"), at.x, at.y) }

pub fn write(tab: BrowserTab, corners: [Vector]) {
  point_at(tab, corners[0])
  tab.pointer_down()
  for corner in corners[1..] { point_at(tab, corner) }
  tab.pointer_up()
  wait(100ms)
}

pub fn written_stroke(tab: BrowserTab, number: Int) -> List<Vector> {
  path = tab.attribute(css(".writing path:nth-child({number})"), "d") else panic("no such stroke")
  spots_on(path)
}

// Reads the living line back from the picture: its root, the middle of each link, and its tail.
pub fn ribbon(tab: BrowserTab) -> List<Vector> {
  transform = tab.attribute(css(".ribbon"), "transform") else panic("there's no ribbon")
  var spots = List<Vector>()
  for number in 1..=tab.count(css(".ribbon path")) {
    path = tab.attribute(css(".ribbon path:nth-child({number})"), "d") else panic("no such piece")
    piece = spots_on(path, transform: transform)
    if spots.pop() is some(end) { expect end == piece[0] }
    spots.extend(piece)
  }

  spots
}

pub fn gauge(tab: BrowserTab) -> Text { tab.texts(css(".gauge"))[0] }

// A line of 50 links, which is 10 cm, and is alive but not growing.
pub fn open_with_dash() -> BrowserTab {
  tab = open_sheet()
  write(tab, [spot(-2000, 0), spot(2020, 0)])
  choose(tab, "Stroke")
  tab
}

pub fn choose(tab: BrowserTab, button: Str) {
  tab.click(button)
  wait(100ms)
}

// Takes half a second over a straight gesture, and leaves the pointer down.
pub fn slide(tab: BrowserTab, from: Vector, to: Vector) {
  point_at(tab, from)
  tab.pointer_down()
  for step in 1..=10 {
    point_at(tab, from.toward(to, F64(step) / 10.0))
    wait(50ms)
  }
}

pub fn advice(tab: BrowserTab) -> Text { tab.texts(css(".advice"))[0] }

pub const slider = "Wind back"

pub fn wind(tab: BrowserTab, key: Str) {
  tab.press_in(slider, key)
  wait(50ms)
}

pub fn is_at_now(tab: BrowserTab) -> Bool {
  is_at_right_end = tab.value(slider) == tab.attribute(slider, "max")
  expect is_at_right_end == not advice(tab).starts_with("It's wound back.")
  is_at_right_end
}

pub fn meters(tab: BrowserTab) -> F64 { gauge(tab).cut(' ').0.to_float() else panic("no length") }
