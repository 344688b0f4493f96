import test_tabs { BrowserTab, css, wait }
import ./geometry { Bounds }
import ./samples { spot }
import ./sheet
import ./visitor {
  choose, every_control, expect_in_view, gauge, open_r, open_sheet, open_window, point_at, write,
  written_stroke,
}

with test_tabs

// The L's tail is close to (1000, 800), which puts the middle of its label here.
const on_label = spot(-420, 1310)

fn open_with_l() -> BrowserTab {
  tab = open_sheet()
  write(tab, [spot(0, -1200), spot(0, 800), spot(1040, 800)])
  wait(1s)
  expect tab.is_visible("flick me")
  tab
}

test "a tap on the label flicks a written L and leaves no dot, and one Undo takes that back" {
  tab = open_with_l()
  letter = written_stroke(tab, 1)
  write(tab, [on_label])
  wait(1s)
  expect tab.is_visible("Calm") and tab.count(css(".writing path")) == 0

  choose(tab, "Undo")
  expect tab.count(css(".writing path")) == 1 and written_stroke(tab, 1) == letter
  expect tab.count(css(".ribbon path")) == 0 and tab.is_enabled("Flick")
}

test "a drag from the label writes a second stroke from there, and nothing runs" {
  tab = open_with_l()
  write(tab, [on_label, on_label + spot(1200, 0)])
  wait(1s)
  expect tab.count(css(".writing path")) == 2 and tab.count(css(".ribbon path")) == 0
  expect written_stroke(tab, 2)[0].distance(on_label) < 15.0 and written_stroke(tab, 2).size > 14
}

test "a right click on the label doesn't flick the opening R" {
  tab = open_r()
  tab.right_click(css(".label text"))
  wait(1s)
  expect gauge(tab) == "0.73 m of 8 m" and tab.is_visible("flick me") and tab.is_disabled("Undo")
}

type Device = mouse | finger | keys
type Gesture = tap | shaky_tap | cut_off | drag | drag_and_return

// The cursor is at `from`, and both spots are whole steps from the middle of the sheet.
fn steer(tab: BrowserTab, from: Vector, to: Vector) {
  steps = ((to - from) / 120.0).rounded()
  for _ in 0..steps.x.abs() {
    tab.press(if steps.x < 0 { "left" } else { "right" })
  }

  for _ in 0..steps.y.abs() {
    tab.press(if steps.y < 0 { "up" } else { "down" })
  }
}

fn perform(tab: BrowserTab, device: Device, gesture: Gesture, at: Vector) {
  stops: List<Vector> = match gesture {
    :tap | :cut_off => []
    :shaky_tap => [at + spot(30, 20)]
    :drag => [at + spot(0, 600)]
    :drag_and_return => [at + spot(0, 600), at]
  }

  picture = css(".picture")
  match device {
    :mouse => {
      point_at(tab, at)
      tab.pointer_down()
      for stop in stops { point_at(tab, stop) }
      if gesture == :cut_off { tab.press("1") }
      tab.pointer_up()
    }
    :finger => {
      tab.finger_down(picture, at.x, at.y)
      for stop in stops { tab.finger_move(picture, stop.x, stop.y) }
      if gesture == :cut_off { tab.cancel_touch() } else { tab.finger_up() }
    }
    :keys => {
      tab.focus(picture)
      steer(tab, Vector {}, at)
      tab.key_down("space")
      for i, stop in stops {
        steer(tab, if i == 0 { at } else { stops[i - 1] }, stop)
      }

      if gesture == :cut_off { tab.focus("Save drawing") }
      tab.key_up("space")
    }
  }

  wait(200ms)
}

test "wherever the label is pressed and by whatever, only a drag of the pen leaves ink" {
  set_time_limit(5m)
  (is_alive, device, gesture) = (each(false, true), each(Device.all), each(Gesture.all))
  tab = open_with_l()
  if is_alive { choose(tab, "Stroke") }

  // The cases are spread over the label, in steps of the arrow keys.
  at = spot(F64(2 * Int(gesture) % 7 - 7), F64((Int(device) + Int(gesture)) % 3 + 10)) * 120.0
  perform(tab, device, gesture, at)

  writes = not is_alive and gesture is :drag | :drag_and_return
  flicks = is_alive or gesture is :tap | :shaky_tap
  strokes = tab.count(css(".writing path")) + min(tab.count(css(".ribbon path")), 1)
  expect strokes == if writes { 2 } else { 1 }
  expect tab.is_visible("Calm") == flicks
  if writes { expect written_stroke(tab, 2)[0].distance(at) < 15.0 }
}

// Writes from the middle of the sheet to a spot, with a finger, and waits for the label.
fn open_with_stroke_to(width: Int, height: Int, end: Vector) -> BrowserTab {
  tab = open_window(width, height)
  choose(tab, "Write your own")
  tab.finger_down(css(".picture"), 0.0, 0.0)
  tab.finger_move(css(".picture"), end.x, end.y)
  tab.finger_up()
  wait(1s)
  tab
}

fn expect_label_in_view(tab: BrowserTab, width: Int, height: Int) {
  others =
    tab.bounding_boxes(css(every_control)) + tab.bounding_boxes(css(".tail > circle:not(.ripple)"))
  for box in tab.bounding_boxes(css(".label :is(rect, text)")) {
    expect_in_view(box, width, height)
    expect others.size == 18 and others.all(other => not other.overlaps(box))
  }
}

test "on a phone the label is in view from each corner, where a tap flicks and a drag writes" {
  set_time_limit(5m)
  (width, height) = each((390, 844), (844, 390), (320, 640))
  reach = if width < height { spot(2600, 3800) } else { spot(3800, 2600) }
  tab = open_with_stroke_to(width, height, spot(each(-reach.x, reach.x), each(-reach.y, reach.y)))
  expect tab.is_visible("flick me")
  expect_label_in_view(tab, width, height)

  middle = middle_of_label(tab)
  tab.finger_down(css(".picture"), middle.x, middle.y)
  tab.finger_move(css(".picture"), 0.0, middle.y / 2.0)
  tab.finger_up()
  wait(100ms)
  expect tab.count(css(".writing path")) == 2 and not tab.is_visible("Calm")

  choose(tab, "Undo")
  tab.tap(css(".label text"))
  wait(100ms)
  expect tab.count(css(".writing path")) == 0 and tab.is_visible("Calm")
}

// Where the label's pill is shown, as a spot on the desk.
fn middle_of_label(tab: BrowserTab) -> Vector {
  (pill, paper) = (tab.bounding_box(css(".label rect")), tab.bounding_box(css(".paper")))
  across = pill.x + pill.width / 2.0 - paper.x - paper.width / 2.0
  down = pill.y + pill.height / 2.0 - paper.y - paper.height / 2.0
  spot(across, down) * (8400.0 / max(paper.width, paper.height))
}

test "wherever a stroke ends, the whole label is in view and clear of the ring and the controls" {
  set_time_limit(5m)
  (width, height) = each((360, 700), (844, 390))
  reach = if width < height { spot(2900, 4100) } else { spot(4100, 2900) }
  tab = open_window(width, height)
  tab.set_frame_rate(30)
  for across in -3..=3 {
    for down in [-1.0, 0.3, 1.0] {
      choose(tab, "Write your own")
      write(tab, [Vector {}, spot(reach.x * F64(across) / 3.0, reach.y * down)])
      wait(700ms)
      expect tab.is_visible("flick me")
      expect_label_in_view(tab, width, height)
    }
  }
}

// A living tail may be dragged off the sheet before the first flick, and the view then follows it.
type Offset = Int where -9000 <= it <= 9000

test "the label is in view wherever the tail is, even on the desk" (
  x: Offset,
  y: Offset,
  is_tall: Bool,
) {
  paper = if is_tall { sheet.portrait } else { sheet.landscape }
  camera = Camera.showing(paper.inset(0).joined(Bounds { left: x, top: y, right: x, bottom: y }))
  tail = spot(F64(x), F64(y))
  pill = tail + Label.hung_from(tail, camera).pill
  for corner in [pill - spot(570, 190), pill + spot(570, 190)] {
    expect camera.nearest_in_view(corner) == corner
  }
}
