import test_tabs { BrowserTab, css, wait }
import ./samples { spot }
import ./visitor { advice, choose, gauge, open_sheet, open_with_dash, ribbon, slide, write }

with test_tabs

test "a part that's stroked glows and lengthens, even after the page has gone to sleep" {
  set_time_limit(2m)
  tab = open_with_dash()
  expect gauge(tab) == "0.10 m of 8 m" and tab.attribute("Stroke", "aria-pressed") == "true"
  wait(11s)
  slide(tab, spot(-400, 0), spot(400, 0))
  expect tab.attribute(css(".wet"), "d") != "" and tab.count(css(".fingertip")) == 1
  tab.pointer_up()
  wait(2s)
  expect tab.attribute(css(".wet"), "d") == "" and tab.count(css(".fingertip")) == 0
  expect ribbon(tab).size > 70 and ribbon(tab).any(at => at.y.abs() > 300.0)
}

test "the comb bends the line without lengthening it, and doesn't flick the tail" {
  set_time_limit(2m)
  tab = open_with_dash()
  choose(tab, "Comb")
  expect advice(tab) == "Drag through the curls to comb them." and not tab.is_visible(css(".tail"))
  slide(tab, spot(2000, 0), spot(2000, 900))
  expect tab.is_visible(css(".comb")) and ribbon(tab).any(at => at.y > 80.0)
  tab.pointer_up()
  wait(1s)
  expect gauge(tab) == "0.10 m of 8 m" and tab.is_visible("Flick")
}

test "a tap puts a pin on the line, and a second tap takes it out" {
  tab = open_with_dash()
  choose(tab, "Pin")
  write(tab, [spot(410, 60)])
  expect tab.attribute(css(".pin"), "transform") == "translate(400 0)"
  write(tab, [spot(410, 60)])
  expect tab.count(css(".pin")) == 0
}

fn right_edge(tab: BrowserTab) -> F64 { ribbon(tab).map(at => at.x).max() else panic("no line") }

test "dragging sideways squashes the line between two rulers, and it rebounds" {
  set_time_limit(2m)
  tab = open_sheet()
  write(tab, [spot(-1500, 0), spot(-1000, -900), spot(0, 900), spot(1000, -900), spot(1500, 0)])
  choose(tab, "Squash")
  before = right_edge(tab)
  slide(tab, spot(-2000, 0), spot(0, 0))
  wait(500ms)

  // The letter is centered on zero, and this drag takes 45% off its width.
  expect tab.count(css(".ruler")) == 2 and (right_edge(tab) - 0.55 * before).abs() < 60.0
  tab.pointer_up()
  wait(3s)
  expect tab.count(css(".ruler")) == 0 and (right_edge(tab) - before).abs() < 40.0
}
