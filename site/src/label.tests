import test_tabs { BrowserTab, css, open_tab, wait }
import ./sketch { spot }
import ./visitor { choose, gauge, open_sheet, write, written_stroke }

with test_tabs

// The L's tail is close to (1000, 800), which puts the middle of its label here.
const on_label = spot(-420, 1310)

fn open_with_l() -> BrowserTab {
  tab = open_sheet()
  write(tab, [spot(0, -1200), spot(0, 800), spot(1040, 800)])
  wait(1s)
  expect tab.is_visible("flick me")
  tab
}

test "a tap on the label flicks a written L and leaves no dot, and one Undo takes that back" {
  tab = open_with_l()
  letter = written_stroke(tab, 1)
  write(tab, [on_label])
  wait(1s)
  expect tab.is_visible("Calm") and tab.count(css(".writing path")) == 0

  choose(tab, "Undo")
  expect tab.count(css(".writing path")) == 1 and written_stroke(tab, 1) == letter
  expect tab.count(css(".ribbon path")) == 0 and tab.is_enabled("Flick")
}

test "a drag from the label writes a second stroke from there, and nothing runs" {
  tab = open_with_l()
  write(tab, [on_label, on_label + spot(1200, 0)])
  wait(1s)
  expect tab.count(css(".writing path")) == 2 and tab.count(css(".ribbon path")) == 0
  expect written_stroke(tab, 2)[0].distance(on_label) < 15.0 and written_stroke(tab, 2).size > 14
}

test "a right click on the label doesn't flick the opening R" {
  tab = open_tab("/")
  wait(100ms)
  tab.right_click(css(".label text"))
  wait(1s)
  expect gauge(tab) == "0.73 m of 8 m" and tab.is_visible("flick me") and tab.is_disabled("Undo")
}
