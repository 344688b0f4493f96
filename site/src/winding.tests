import test_tabs { BrowserTab, becomes_true, css, wait }
import ./calligraphy { spots_on }
import ./downloads { expect_png_to_match_svg, saved_paths }
import ./drawing { values_of }
import ./samples { height_of, spot }
import ./visitor {
  advice, borrow, choose, expect_controls_in_view, gauge, is_at_now, meters, open_r, open_window,
  open_with_dash, ribbon, run_to_8_m, slide, slider, wind, write, written_stroke,
}

with test_tabs

const before_burst = "Before the burst"

fn flick_r_for(time: Duration) -> BrowserTab {
  tab = open_r()
  tab.click("Flick")
  wait(time)
  tab
}

// Points this share of the way along the slider.
fn point_along(tab: BrowserTab, share: F64) {
  box = tab.bounding_box(slider)
  tab.point_at(slider, 4.0 + (box.width - 8.0) * share, box.height / 2.0)
}

test "there's nothing to wind back until a living line is flicked, or after a new sheet" {
  set_time_limit(2m)
  tab = open_r()
  wait(15s)
  expect tab.is_disabled(slider) and tab.is_disabled(before_burst)
  choose(tab, "Write your own")
  expect tab.is_disabled(slider) and tab.is_disabled(before_burst)
  write(tab, [spot(-800, -1200), spot(-800, 800), spot(600, 800)])
  wait(1s)
  expect tab.is_disabled(slider) and tab.is_disabled(before_burst)

  as_written = written_stroke(tab, 1)
  tab.click("Flick")
  wait(2s)
  expect tab.is_enabled(slider) and is_at_now(tab) and tab.is_disabled(before_burst)
  wind(tab, "home")
  expect ribbon(tab) == as_written and not is_at_now(tab)

  borrow(tab, "K")
  expect tab.is_disabled(slider) and tab.is_disabled(before_burst) and is_at_now(tab)
}

test "the present waits while it's wound back, and Undo and Redo act on it" {
  set_time_limit(5m)
  tab = flick_r_for(10s)
  (present, first) = (ribbon(tab), tab.attribute(slider, "min"))
  point_along(tab, 1.0)
  tab.pointer_down()
  var length = meters(tab)
  for share in [0.7, 0.4, 0.0] {
    point_along(tab, share)
    wait(50ms)
    expect meters(tab) < length
    length = meters(tab)
  }

  tab.pointer_up()
  wait(15s)
  expect gauge(tab) == "0.73 m of 8 m" and tab.value(slider) == first
  tab.press("end")
  expect becomes_true(50ms, () => meters(tab) > 1.0)
  expect ribbon(tab) == present and tab.is_visible("Flick") and is_at_now(tab)

  point_along(tab, 0.5)
  tab.pointer_down()
  tab.pointer_up()
  wait(100ms)
  expect 1.0 < meters(tab) < 1.6 and not is_at_now(tab)
  choose(tab, "Undo")
  expect gauge(tab) == "0.73 m of 8 m" and is_at_now(tab) and tab.is_disabled(slider)
  tab.click("Redo")
  expect becomes_true(50ms, () => meters(tab) > 1.0)
  expect ribbon(tab) == present and is_at_now(tab) and tab.attribute(slider, "min") == first
}

test "each press of Left or Right is one moment, however quick, and shortcuts work on the slider" {
  set_time_limit(2m)
  tab = open_with_dash()
  tab.click("Flick")
  wait(3s)
  var lengths = [meters(tab)].list()
  for _ in 0..4 {
    wind(tab, "left")
    expect meters(tab) < lengths[lengths.size - 1]
    lengths.push(meters(tab))
  }

  tab.press("right")
  tab.press("right")
  wind(tab, "right")
  expect meters(tab) == lengths[1]
  expect tab.attribute(slider, "aria-valuetext") == "Earlier, at {lengths[1].to_fixed(2)} m"

  tab.press("f")
  wait(1s)
  expect is_at_now(tab) and tab.is_visible("Calm") and tab.is_focused(slider)
  wind(tab, "left")
  expect tab.value(slider) == "-1"

  // The second Undo disables the slider under the focus.
  for key in ["ctrl+z", "ctrl+z", "ctrl+y"] {
    tab.press(key)
    wait(100ms)
  }

  expect meters(tab) == lengths[0] and is_at_now(tab)
}

test "winding takes the tool from the hand, and the rest of that drag does nothing" {
  set_time_limit(2m)
  tab = open_with_dash()
  choose(tab, "Comb")
  slide(tab, spot(2000, 0), spot(2000, 900))
  wind(tab, "left")
  shown = ribbon(tab)
  tab.point_at(css(".picture"), 0.0, 0.0)
  tab.pointer_up()
  wait(1s)
  expect ribbon(tab) == shown and not is_at_now(tab) and tab.count(css(".comb")) == 0
  wind(tab, "end")
  expect tab.count(css(".comb")) == 0
}

test "a pin that misses leaves it wound back, and combing a pinned moment carries on with the pin" {
  set_time_limit(5m)
  tab = flick_r_for(5s)
  choose(tab, "Calm")
  choose(tab, "Pin")
  write(tab, [ribbon(tab)[40]])
  pin = tab.attribute(css(".pin"), "transform")
  tab.click("Flick")
  wait(5s)
  wind(tab, "home")
  expect tab.count(css(".pin")) == 0

  bare = spot(3300, -2200)
  expect ribbon(tab).all(at => at.distance(bare) > 1200.0)
  write(tab, [bare])
  for button in ["Ember ink", "Stroke", "Squash", "Pin", "Comb"] {
    expect advice(tab) == "It's wound back. Flick it or use a tool on it to carry on from here."
    choose(tab, button)
  }

  expect gauge(tab) == "0.73 m of 8 m" and not is_at_now(tab)
  wind(tab, "end")
  for _ in 0..5 { wind(tab, "left") }
  length = gauge(tab)
  slide(tab, ribbon(tab)[40], ribbon(tab)[40] + spot(600, 0))
  tab.pointer_up()
  wait(1s)
  expect tab.attribute(css(".pin"), "transform") == pin and is_at_now(tab) and gauge(tab) == length
  wind(tab, "home")
  expect gauge(tab) == "0.73 m of 8 m"
}

test "flicking the ringed tail of an earlier moment carries on from it" {
  set_time_limit(2m)
  tab = flick_r_for(5s)
  wind(tab, "home")
  write(tab, [ribbon(tab).last() else panic("no tail")])
  expect is_at_now(tab) and tab.is_visible("Calm") and meters(tab) < 0.8
}

test "in every window the controls are in view and off the sheet, and a finger can wind back" {
  set_time_limit(2m)
  (width, height) = each((320, 640), (844, 390), (1280, 800))
  tab = open_window(width, height)
  tab.tap("Flick")
  wait(3s)
  track = tab.bounding_box(slider)
  expect track.height >= 24.0
  tab.finger_down(slider, track.width - 8.0, track.height / 2.0)
  tab.finger_move(slider, 0.0, track.height)
  tab.finger_up()
  wait(100ms)
  expect tab.value(slider) == tab.attribute(slider, "min") and not is_at_now(tab)
  expect tab.bounding_box(slider) == track
  expect_controls_in_view(tab, width, height)
}

fn is_whole(tab: BrowserTab) -> Bool {
  tab.count(css(".margin path")) == 64 and tab.count(css(".tear")) == 0
}

fn expect_saved_as_shown(tab: BrowserTab, svg: Str) {
  expect saved_paths(svg, "ribbon").flat_map(path => spots_on(path)[1..].list()) == ribbon(tab)[1..]
  expect saved_paths(svg, "ruling")[1] == tab.attribute(css(".halo"), "d")
  expect values_of("viewBox", svg)[0] == tab.attribute(css(".picture"), "viewBox")
}

test "a run to 8 m can be stepped through, saved from before the burst, and carried on from 2 m" {
  set_time_limit(15m)
  tab = flick_r_for(20s)
  unburst_view = tab.attribute(css(".picture"), "viewBox")
  expect tab.is_disabled(before_burst)
  at_tear = run_to_8_m(tab)
  tears = tab.count(css(".tear"))

  wind(tab, "home")
  expect gauge(tab) == "0.73 m of 8 m" and is_whole(tab)
  while not is_at_now(tab) {
    before = meters(tab)
    wind(tab, "right")
    expect before <= meters(tab) <= before + 0.101
    expect tab.count(css(".tear:not(.settled)")) == 0
  }

  expect gauge(tab) == "8.00 m of 8 m" and tab.count(css(".tear.settled")) == tears
  expect tab.attribute(css(".picture"), "viewBox") != unburst_view

  choose(tab, before_burst)
  filled = ribbon(tab)
  expect is_whole(tab) and filled.all(at => at.x.abs() < 3800.0 and at.y.abs() < 2600.0)
  expect meters(tab).is_near(at_tear, 0.021) and not is_at_now(tab)
  expect tab.attribute(css(".picture"), "viewBox") == unburst_view
  wait(15s)
  expect ribbon(tab) == filled
  choose(tab, "Ember ink")
  expect_png_to_match_svg(tab)
  svg = tab.downloads()[0].text()
  expect_saved_as_shown(tab, svg)
  expect saved_paths(svg, "ruling")[0].split('M').list()[1..].size == 64
  expect saved_paths(svg, "gilding").is_empty() and svg.contains("rgb(42,18,16)")

  while meters(tab) > 2.0 { wind(tab, "left") }
  length = meters(tab)
  choose(tab, "Flick")
  expect length <= meters(tab) < length + 0.05 and is_at_now(tab)
  wait(3s)
  shorter = meters(tab)
  expect shorter > length + 0.2 and is_whole(tab) and tab.is_disabled(before_burst)
  choose(tab, "Undo")
  expect gauge(tab) == "8.00 m of 8 m" and tab.count(css(".tear")) == tears
  choose(tab, before_burst)
  expect ribbon(tab) == filled
  choose(tab, "Redo")
  expect meters(tab) == shorter and is_whole(tab) and is_at_now(tab)
}

test "a squashed moment stays squashed with no rulers, is saved so, and rebounds when it's flicked" {
  set_time_limit(5m)
  tab = flick_r_for(10s)
  choose(tab, "Calm")
  choose(tab, "Squash")
  (tall, length) = (height_of(ribbon(tab)), gauge(tab))
  slide(tab, spot(0, -1200), spot(0, 1300))
  wait(1500ms)
  expect tab.count(css(".ruler")) == 2
  tab.pointer_up()
  wait(10s)

  // The rebound takes three moments.
  for _ in 0..5 { wind(tab, "left") }
  squashed = ribbon(tab)
  wait(2s)
  expect height_of(ribbon(tab)) < 0.75 * tall
    and ribbon(tab) == squashed
    and tab.count(css(".ruler")) == 0
  tab.click("Save drawing")
  expect_saved_as_shown(tab, tab.downloads()[0].text())

  tab.click("Flick")
  wait(1s)
  expect height_of(ribbon(tab)) > 0.9 * tall
    and gauge(tab) == length
    and tab.count(css(".ruler")) == 0
  wait(1s)
  expect gauge(tab) != length
}

test "a moment at 8 m can't be flicked, and a tool carries on from it" {
  set_time_limit(15m)
  tab = flick_r_for(20s)
  _ = run_to_8_m(tab)
  choose(tab, "Comb")
  slide(tab, ribbon(tab)[2000], ribbon(tab)[2000] + spot(600, 0))
  wait(1s)
  tab.pointer_up()
  wind(tab, "left")
  expect gauge(tab) == "8.00 m of 8 m" and tab.is_disabled("Flick")
  expect advice(tab) == "It's wound back. Use a tool on it to carry on from here."

  write(tab, [ribbon(tab)[2000]])
  expect is_at_now(tab) and gauge(tab) == "8.00 m of 8 m"
}
