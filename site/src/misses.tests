// Stroke and Comb gestures that begin on bare paper, or on the desk.
import test_tabs { BrowserTab, css, wait }
import ./samples { spot }
import ./visitor {
  bare_corner, choose, gauge, is_at_now, meters, open_r, point_at, reload_asks, ribbon, slide,
  slider, wind, write,
}

with test_tabs

// This is 1.5 cm to the right of the sheet.
const on_desk = spot(4800, 0)

fn miss_with_both_tools(tab: BrowserTab) {
  for tool in ["Stroke", "Comb"] {
    choose(tab, tool)
    write(tab, [on_desk])
    write(tab, [bare_corner])
  }

  slide(tab, bare_corner, bare_corner + spot(0, 800))
  expect tab.is_visible(css(".comb"))
  tab.pointer_up()
  wait(100ms)
  expect tab.count(css(".comb")) == 0
}

// Returns the length that it grew to.
fn flick_for_four_seconds(tab: BrowserTab) -> F64 {
  tab.click("Flick")
  wait(4s)
  choose(tab, "Calm")
  expect meters(tab).is_near(1.3, 0.1)
  meters(tab)
}

test "gestures that touch nothing keep Redo" {
  set_time_limit(2m)
  tab = open_r()
  grown = flick_for_four_seconds(tab)
  choose(tab, "Undo")
  miss_with_both_tools(tab)
  expect gauge(tab) == "0.73 m of 8 m" and tab.is_disabled("Undo")
  choose(tab, "Redo")
  expect meters(tab) == grown
}

test "gestures that touch nothing leave nothing to undo, wind back or ask about" {
  tab = open_r()
  miss_with_both_tools(tab)
  expect tab.is_disabled("Undo") and tab.is_disabled(slider) and not reload_asks(tab)
}

test "a stroke leaves it wound back until it reaches the line, and is then one step" {
  set_time_limit(2m)
  tab = open_r()
  grown = flick_for_four_seconds(tab)
  wind(tab, "home")
  write(tab, [bare_corner])
  expect not is_at_now(tab)
  wind(tab, "end")
  expect meters(tab) == grown

  wind(tab, "home")
  slide(tab, bare_corner, ribbon(tab)[200])
  tab.pointer_up()
  wait(1s)
  expect is_at_now(tab) and 0.73 < meters(tab) < 1.0
  choose(tab, "Undo")
  expect meters(tab) == grown
}

test "Undo takes away a comb that has touched nothing, and the rest of that drag does nothing" {
  set_time_limit(2m)
  tab = open_r()
  grown = flick_for_four_seconds(tab)
  choose(tab, "Comb")
  point_at(tab, on_desk)
  tab.pointer_down()
  wait(100ms)
  expect tab.is_visible(css(".comb"))
  tab.press("ctrl+z")
  wait(100ms)
  expect tab.count(css(".comb")) == 0 and gauge(tab) == "0.73 m of 8 m"

  point_at(tab, ribbon(tab)[200])
  wait(100ms)
  tab.pointer_up()
  wait(100ms)
  expect tab.is_disabled("Undo")
  choose(tab, "Redo")
  expect meters(tab) == grown
}
