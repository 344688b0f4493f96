import test_tabs { css, wait }
import ./samples { spot }
import ./visitor { advice, choose, gauge, open_sheet, open_window, point_at, write, written_stroke }

with test_tabs

test "the pen leaves ink where it's been, and only while it's down" {
  tab = open_sheet()
  write(tab, [spot(-1000, 500), spot(1020, 500)])
  point_at(tab, spot(0, 0))
  stroke = written_stroke(tab, 1)
  expect stroke[0].distance(spot(-1000, 500)) < 15.0
  expect stroke[stroke.size - 1].distance(spot(1000, 500)) < 15.0
  expect tab.count(css(".writing path")) == 1
}

test "a stroke that begins at once on the last one's tail is more writing, and not a flick" {
  tab = open_sheet()
  expect tab.is_disabled("Flick")
  write(tab, [spot(-1000, 0), spot(10, 0)])
  write(tab, [spot(0, 0), spot(0, 1000)])
  expect tab.count(css(".writing path")) == 2 and tab.count(css(".ribbon path")) == 0
}

test "Undo takes back a new sheet, a flick and a stroke of the pen, one at a time" {
  set_time_limit(2m)
  tab = open_sheet()
  write(tab, [spot(4400, 0), spot(4400, 500)])
  write(tab, [spot(-1500, -900), spot(-1500, 900)])
  write(tab, [spot(-1000, 0), spot(10, 0)])
  choose(tab, "Flick")
  wait(3s)
  choose(tab, "Calm")
  grown = gauge(tab)
  choose(tab, "Write your own")
  choose(tab, "Write your own")
  expect tab.count(css(".ink path")) == 0 and advice(tab).starts_with("Write your initial")

  choose(tab, "Undo")
  expect gauge(tab) == grown and grown != "0.00 m of 8 m"
  choose(tab, "Undo")
  expect tab.count(css(".writing path")) == 2 and tab.count(css(".ribbon path")) == 0
  choose(tab, "Undo")
  expect tab.count(css(".writing path")) == 1
  choose(tab, "Undo")
  expect tab.count(css(".ink path")) == 0
  choose(tab, "Undo")
  expect tab.count(css(".ribbon path")) == 96 and tab.is_disabled("Undo")
}

test "a second finger is ignored, and a touch that's cut off neither flicks nor sticks" {
  tab = open_window(1280, 800)
  choose(tab, "Write your own")
  picture = css(".picture")
  tab.finger_down(picture, -1000.0, 0.0)
  tab.finger_down(picture, 0.0, 2000.0, finger: 2)
  tab.finger_move(picture, 1000.0, 2000.0, finger: 2)
  tab.finger_up(finger: 2)
  tab.finger_move(picture, 20.0, 0.0)
  tab.finger_up()
  wait(1s)
  expect tab.count(css(".writing path")) == 1
    and written_stroke(tab, 1).all(at => at.y.abs() < 15.0)

  tab.finger_down(picture, 0.0, 0.0)
  tab.finger_move(picture, 0.0, 400.0)
  tab.cancel_touch()
  wait(2s)
  expect gauge(tab) == "0.02 m of 8 m" and tab.is_visible("Flick")
  tab.finger_down(picture, -40.0, 0.0)
  tab.finger_up()
  wait(100ms)
  expect tab.is_visible("Calm")
}

test "a long scribble empties the pen, and can still be flicked" {
  tab = open_sheet()
  write(tab, List.filled_by(14, i => spot(F64(i % 2) * 6000.0 - 3000.0, F64(i) * 300.0 - 2000.0)))
  write(tab, [spot(0, 2300), spot(900, 2300)])
  expect advice(tab).starts_with("The pen has run dry.") and tab.count(css(".writing path")) == 1
  choose(tab, "Flick")
  expect gauge(tab).starts_with("1.6") and tab.is_visible("Calm")
}

test "undoing a gesture on a running line leaves it calm, at the length that it had then" {
  tab = open_sheet()
  write(tab, [spot(-1000, 0), spot(10, 0)])
  choose(tab, "Flick")
  wait(1s)
  length = gauge(tab)
  write(tab, [spot(-900, 0)])
  wait(1s)
  expect gauge(tab) != length
  choose(tab, "Undo")
  wait(1s)
  expect gauge(tab) == length and tab.is_visible("Flick")
}

test "dashes over each other in a border lie 0.225 mm and 0.45 mm further into the sheet" {
  (border, inward) = each((2800.0, -1.0), (-2800.0, 1.0))
  tab = open_sheet()
  dash = [spot(-1000, border), spot(1000, border)].list()
  for corners in [dash, dash.reversed(), dash] { write(tab, corners) }

  // A millimeter is 40 units.
  depths = [1, 2, 3].map(number => {
    middle = written_stroke(tab, number).min_by(at => at.x.abs()) else panic("it has no middle")
    middle.y * inward / 40.0
  })

  expect (depths[1] - depths[0]).is_near(0.225, 0.03)
  expect (depths[2] - depths[0]).is_near(0.45, 0.03)
}
