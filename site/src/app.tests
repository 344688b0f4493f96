import test_tabs { becomes_true, css, wait }
import ./calligraphy { numbers_in }
import ./downloads { expect_png_to_match_svg, save_both_ways }
import ./samples { spot }
import ./visitor {
  advice, borrow, choose, expect_controls_in_view, gauge, meters, open_r, open_sheet, open_window,
  open_with_dash, ribbon, slide, write, written_stroke,
}

with test_tabs

test "the first drawing in README.md goes as it says" {
  set_time_limit(5m)
  tab = open_sheet()
  write(tab, [spot(0, -1000), spot(0, 1000), spot(1200, 1000)])
  wait(1s)
  expect tab.is_visible(css(".tail")) and tab.is_visible("flick me")

  choose(tab, css(".label text"))
  written = meters(tab)
  wait(10s)
  choose(tab, "Calm")
  expect 0.0 < written < 0.1 and meters(tab) > 0.5 and tab.is_visible("Flick")

  choose(tab, "Comb")
  wait(2s)
  curl = ribbon(tab)[200]
  slide(tab, curl, curl + spot(1000, 0))
  tab.pointer_up()
  expect ribbon(tab)[200].distance(curl) > 200.0

  _ = save_both_ways(tab)
  expect tab.downloads().map(file => file.name) == ["flourish.svg", "flourish.png"]
}

test "flicking the tail sets the last stroke growing, until it's calmed" {
  set_time_limit(2m)
  tab = open_sheet()
  write(tab, [spot(-1500, -900), spot(-1500, 900)])
  write(tab, [spot(-1000, 0), spot(10, 0)])
  wait(1s)
  expect tab.is_visible(css(".tail")) and gauge(tab) == "0.00 m of 8 m"
  write(tab, [spot(0, 0), spot(300, -300)])
  wait(3s)
  tab.click("Calm")
  wait(100ms)

  // Each link is 2 mm, and there were 12 of them.
  links = ribbon(tab).size - 2
  expect links > 50 and gauge(tab) == "{(F64(links) * 0.002).to_fixed(2)} m of 8 m"
  expect ribbon(tab)[0].distance(spot(-1000, 0)) < 15.0
  expect tab.count(css(".writing path")) == 1
  expect written_stroke(tab, 1)[0].distance(spot(-1500, -900)) < 15.0
  wait(2s)
  expect ribbon(tab).size - 2 == links and tab.is_enabled("Flick")
}

test "left to run, it bursts onto the desk, stays in view, stops at 8 m, and can be saved and combed" {
  set_time_limit(10m)
  tab = open_with_dash()
  tab.set_frame_rate(30)
  choose(tab, "Flick")
  wait(20s)
  expect tab.count(css(".margin path")) == 64 and tab.count(css(".gilding path")) == 0
  expect ribbon(tab).all(at => at.x.abs() < 3800.0 and at.y.abs() < 2600.0)

  expect becomes_true(40s, () => tab.count(css(".tear")) > 0)

  // A tear takes five panels, or six if it's at the second from a corner.
  tear = (tab.attribute(css(".tear"), "transform") else "").replace("-", "")
  is_by_corner = tear.contains("(3200 2600)") or tear.contains("(3800 2000)")
  expect tab.count(css(".margin path")) == if is_by_corner { 58 } else { 59 }
  expect advice(tab) == "The margin has burst, and it's loose on the desk!"

  wait(45s)
  expect gauge(tab) == "8.00 m of 8 m" and tab.is_disabled("Flick")
  expect advice(tab).starts_with("That's all the ink there is.")
    and tab.count(css(".gilding path")) > 10
  wait(10s)
  before = ribbon(tab)
  [left, top, across, down] =
    numbers_in(tab.attribute(css(".picture"), "viewBox") else "") else panic("no view")
  expect before.size == 4002
    and before.count(at => at.x.abs() > 4200.0 or at.y.abs() > 3000.0) > 800
  expect before.all(at => left < at.x < left + across and top < at.y < top + down)
  expect_png_to_match_svg(tab)

  choose(tab, "Comb")
  farthest = before.max_by(at => at.length()) else panic("no line")
  slide(tab, farthest, farthest * 0.85)
  after = ribbon(tab)
  expect after.size == 4002 and after.all(at => at.distance(farthest) > 200.0)
}

test "the page opens on a letter at rest, whose tail says to flick it" {
  set_time_limit(2m)
  tab = open_r()
  wait(1s)
  length = gauge(tab)
  wait(1s)
  expect gauge(tab) == length and ribbon(tab).size > 300 and tab.is_visible("flick me")
  expect tab.is_disabled("Undo")
  write(tab, [ribbon(tab).last() else panic("no tail")])
  wait(1s)
  expect gauge(tab) != length and not tab.is_visible("flick me")
}

test "a borrowed letter is ready to flick, even if the comb was in hand" {
  tab = open_r()
  choose(tab, "Comb")
  borrow(tab, "H")
  expect tab.count(css(".writing path")) == 3 and not tab.is_visible("Z")
  write(tab, [written_stroke(tab, 3).last() else panic("no tail")])
  expect tab.count(css(".writing path")) == 2 and tab.is_visible("Calm")
}

test "pressing the tail's label flicks it too" {
  tab = open_r()
  choose(tab, css(".label text"))
  expect tab.is_visible("Calm")
}

test "on a phone the sheet stands upright, and every control is in view" {
  tab = open_window(360, 720, has_touch: false)
  paper = tab.bounding_box(css(".paper"))
  expect paper.height > paper.width > 300.0
  for (width, height) in [(360, 720), (320, 640), (844, 390)] {
    tab.resize(width, height)
    expect_controls_in_view(tab, width, height)
  }
}

test "no run of clicks, keys and reloads makes the page fail" {
  set_time_limit(2m)
  open_r().run_random_steps(40)
}

test "the gauge's bar shows 10 cm as an eightieth of the limit" {
  tab = open_with_dash()
  share = tab.bounding_box(css(".bar > span")).width / tab.bounding_box(css(".bar")).width
  expect share.is_near(1.0 / 80.0, 0.001)
}

test "a line that's boxed in is called shut in with any tool but Pen, until it's calmed" {
  set_time_limit(5m)
  tab = open_sheet()
  write(tab, [spot(-600, -400), spot(400, -400), spot(400, 400), spot(-400, 400), spot(-400, -600)])
  write(tab, [spot(-200, 0), spot(210, 0)])
  choose(tab, "Flick")
  wait(40s)
  expect tab.count(css(".margin path")) == 64
  expect advice(tab) == "It's shut in, and has no room to grow."
  for tool in ["Comb", "Pin", "Squash"] {
    choose(tab, tool)
    expect advice(tab) == "It's shut in, and has no room to grow."
  }

  choose(tab, "Pen")
  expect advice(tab) == "Drag to write, or tap for a dot. The curls will go around it."
  choose(tab, "Calm")
  choose(tab, "Pin")
  expect advice(tab) == "Tap the line to pin it. Drag a pin to move it, or tap it to take it out."
  choose(tab, "Squash")
  expect advice(tab) == "Press to squash it all, and drag to squeeze harder. Then let go."
}
