import test_tabs { BrowserTab, becomes_true, css, wait }
import ./samples { spot }
import ./visitor { choose, gauge, open_r, open_sheet, ribbon, slide, write, written_stroke }

with test_tabs

fn tears_and_pins(tab: BrowserTab) -> (Int, Text?, Text?) {
  (
    tab.count(css(".margin path")),
    tab.attribute(css(".tear"), "transform"),
    tab.attribute(css(".pin"), "transform"),
  )
}

test "two Redos bring back a burst and pinned R, point for point, after an ink and a save" {
  set_time_limit(10m)
  tab = open_r()
  expect tab.is_disabled("Redo")
  choose(tab, "Flick")
  expect becomes_true(60s, () => tab.count(css(".tear")) > 0)
  choose(tab, "Calm")
  choose(tab, "Pin")
  write(tab, [ribbon(tab)[40]])
  (points, length, marks) = (ribbon(tab), gauge(tab), tears_and_pins(tab))
  expect marks.0 < 64 and tab.count(css(".pin")) == 1

  choose(tab, "Undo")
  choose(tab, "Undo")
  expect gauge(tab) == "0.73 m of 8 m" and tab.count(css(".margin path")) == 64
  choose(tab, "Ember ink")
  choose(tab, "Save drawing")
  choose(tab, "Redo")
  tab.click("Redo")
  expect becomes_true(100ms, () => tab.count(css(".pin")) == 1)
  expect ribbon(tab) == points and tears_and_pins(tab) == marks
  wait(1s)
  expect gauge(tab) == length and tab.is_visible("Flick") and tab.is_disabled("Redo")
}

test "combing leaves nothing to redo, and a new sheet can be redone" {
  set_time_limit(2m)
  tab = open_r()
  choose(tab, "Flick")
  wait(5s)
  choose(tab, "Calm")
  choose(tab, "Undo")
  choose(tab, "Comb")
  expect tab.is_enabled("Redo")
  slide(tab, spot(0, 0), spot(500, 0))

  // It doesn't even take the comb from the hand.
  tab.press("ctrl+y")
  wait(100ms)
  expect tab.is_visible(css(".comb"))
  tab.pointer_up()
  tab.press("ctrl+y")
  wait(100ms)
  expect tab.is_disabled("Redo") and gauge(tab) == "0.73 m of 8 m"

  choose(tab, "Write your own")
  choose(tab, "Undo")
  expect gauge(tab) == "0.73 m of 8 m"
  choose(tab, "Redo")
  expect tab.count(css(".ink path")) == 0
}

test "either shortcut redoes, even before the Undo has been shown" {
  shortcut = each("ctrl+y", "ctrl+shift+z")
  tab = open_sheet()
  write(tab, [spot(-1000, 0), spot(1000, 0)])
  stroke = written_stroke(tab, 1)
  choose(tab, "Undo")
  choose(tab, "Undo")
  expect tab.is_disabled("Undo")
  for _ in 0..2 { tab.press(shortcut) }
  wait(100ms)
  expect written_stroke(tab, 1) == stroke and tab.is_disabled("Redo")

  tab.press("ctrl+z")
  tab.press(shortcut)
  wait(100ms)
  expect written_stroke(tab, 1) == stroke and tab.is_disabled("Redo")
}

test "replacing a blank sheet isn't a step, so Redo outlasts it" {
  tab = open_sheet()
  write(tab, [spot(-1000, 0), spot(1000, 0)])
  dash = written_stroke(tab, 1)
  choose(tab, "Undo")
  choose(tab, "Write your own")
  expect tab.count(css(".ink path")) == 0 and tab.is_enabled("Redo")
  choose(tab, "Redo")
  expect written_stroke(tab, 1) == dash

  choose(tab, "Undo")
  choose(tab, "Undo")
  expect gauge(tab) == "0.73 m of 8 m" and tab.is_disabled("Undo")
}
