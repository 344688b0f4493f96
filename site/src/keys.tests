import test_tabs { BrowserTab, becomes_true, css, wait }
import ./samples { spot }
import ./visitor { choose, gauge, open_r, open_sheet, open_with_dash, slide, written_stroke }

with test_tabs

test "the keyboard alone can write a stroke, pin it, flick it and undo that" {
  tab = open_sheet()
  for key in ["f", "3", "ctrl+s"] { tab.press(key) }
  tab.focus(css(".picture"))
  tab.key_down("space")
  for _ in 0..8 { tab.press("right") }
  tab.key_up("space")
  wait(100ms)
  expect tab.downloads().is_empty() and tab.count(css(".ribbon path")) == 0
  expect written_stroke(tab, 1).max_by(at => at.x) is some(end) and end.distance(spot(960, 0)) < 5.0

  for key in ["3", "left", "left", "space", "f"] { tab.press(key) }
  wait(1s)
  expect tab.attribute(css(".pin"), "transform") == "translate(720 0)" and tab.is_visible("Calm")
  tab.press("ctrl+z")
  wait(100ms)
  expect gauge(tab) == "0.02 m of 8 m" and tab.is_visible("Flick") and tab.count(css(".pin")) == 1
}

test "a squash ends if the focus leaves while Space is down, or if the tool is changed" {
  tab = open_with_dash()
  choose(tab, "Squash")
  tab.focus(css(".picture"))
  tab.key_down("space")
  wait(500ms)
  expect tab.count(css(".ruler")) == 2
  tab.focus("Save drawing")
  wait(100ms)
  expect tab.count(css(".ruler")) == 0 and tab.count(css(".cursor")) == 0
  tab.key_up("space")

  slide(tab, spot(0, 500), spot(0, 900))
  expect tab.count(css(".ruler")) == 2
  tab.press("2")
  wait(100ms)
  expect tab.count(css(".ruler")) == 0 and tab.count(css(".comb")) == 0
}

test "an I that's written down and up with the arrow keys runs away" {
  set_time_limit(2m)
  tab = open_sheet()
  tab.focus(css(".picture"))
  tab.key_down("space")
  for key in List.filled(15, "down") + List.filled(15, "up") { tab.press(key) }
  tab.key_up("space")
  wait(100ms)
  expect written_stroke(tab, 1).all(at => at.x.abs() <= 20.0)
  choose(tab, "Flick")
  expect becomes_true(30s, () => gauge(tab).starts_with("1."))
}

fn cursor_x(tab: BrowserTab) -> F64 {
  path = tab.attribute(css(".cursor"), "d") else panic("there's no cursor")
  path.replace("M", "").cut(' ').0.to_float() else panic("the cursor has no place")
}

test "the cursor stops 6.5 mm past the paper's edge, and comes back from there" {
  (edge, mm) = (4200.0, 40.0)
  tab = open_r()
  tab.focus(css(".picture"))
  for _ in 0..50 { tab.press("right") }
  expect cursor_x(tab) == edge + 6.5 * mm
  tab.press("left")
  wait(100ms)
  expect cursor_x(tab) == edge + 3.5 * mm and tab.is_disabled("Undo")
}
