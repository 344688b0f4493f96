import ./samples {
  full_grown, height_of, living, pins_in, run, scrap, scrap_limit, spot, spots_of, written,
}

// A stroke that's tied to another and has a dot beside it, run on a scrap until it has this many
// points. It's here, and not in samples.tests, since only a doodle may set its own flourish.
pub fn grown_to(size: Size) -> Doodle {
  strokes: List<List<Vector>> = [
    [spot(-780, -300), spot(-780, 300)],
    [spot(-900, 0), spot(0, 0)],
    [spot(500, 300)],
  ]

  var doodle = Doodle(written(strokes, on: scrap), 1)
  doodle.flourish = Flourish.of(doodle.sketch, limit: scrap_limit)
  doodle.flick(1.0)
  for _ in 0..2000 {
    if living(doodle).beads.size >= size { return doodle }
    doodle.tick()
  }

  panic("it stopped growing")
}

fn spots(doodle: Doodle) -> List<Vector> { spots_of(living(doodle)) }

// Takes half a second over a straight gesture, and leaves the hand down.
fn slide(edit doodle: Doodle, tool: Tool, from: Vector, to: Vector) {
  doodle.press(tool, from, 200.0)
  for tick in 1..=30 {
    doodle.drag(from.toward(to, F64(tick) / 30.0))
    doodle.tick()
  }
}

// A line of 75 links, across the sheet from -3000 to 3000.
fn dash() -> Doodle {
  var doodle = Doodle(written([[spot(-3000, 0), spot(3010, 0)]]), 1)
  doodle.wake()
  doodle
}

// The dash, once it has grown for a while and come to rest.
fn curls(growing: Int = 500, resting: Int = 600) -> Doodle {
  var doodle = dash()
  doodle.flick(1.0)
  run(edit doodle, growing)
  doodle.calm()
  run(edit doodle, resting)
  doodle
}

test "a part that's stroked lengthens and buckles, and the rest stays as it was written" {
  var doodle = dash()
  slide(edit doodle, :stroke, spot(-500, 0), spot(500, 0))
  doodle.lift()
  run(edit doodle, 300)
  after = spots(doodle)
  expect after.size > 76 + 20 and after.any(at => at.y.abs() > 400.0)
  for i in 0..15 {
    expect after[i].distance(spot(-3000.0 + 80.0 * F64(i), 0)) < 40.0
    expect after[after.size - 1 - i].distance(spot(3000.0 - 80.0 * F64(i), 0)) < 40.0
  }

  run(edit doodle, 300)
  expect spots(doodle).size == after.size and doodle.is_asleep()
}

fn swipe(edit doodle: Doodle) {
  doodle.press(:stroke, spot(0, -1000), 200.0)
  doodle.drag(spot(0, 1000))
  doodle.lift()
}

test "stroking bare paper grows nothing, but a swipe across the line between two ticks does" {
  var doodle = dash()
  slide(edit doodle, :stroke, spot(-500, 300), spot(500, 300))
  doodle.lift()
  run(edit doodle, 100)
  expect spots(doodle).size == 76

  swipe(edit doodle)
  run(edit doodle, 100)
  expect spots(doodle).size > 76
}

test "the tail follows the hand, and is flicked when it's let go but not when it's dropped" {
  var doodle = dash()
  slide(edit doodle, :stroke, spot(3000, 0), spot(2900, -500))
  expect spots(doodle)[75].y < -200.0

  var dropped = copy doodle
  dropped.let_go()
  doodle.lift()
  expect doodle.growth.is_running and not dropped.growth.is_running
}

test "the comb carries curls its way, and grows nothing" {
  var doodle = curls()
  before = spots(doodle)
  middle = before.size * 2 / 3
  slide(edit doodle, :comb, before[middle], before[middle] + spot(-1000, 0))
  expect spots(doodle).size == before.size
  expect spots(doodle)[middle].x < before[middle].x - 400.0
}

fn tap(edit doodle: Doodle, tool: Tool, at: Vector) {
  doodle.press(tool, at, 200.0)
  doodle.lift()
}

test "a pinned spot stays on the line and in its place, through growing and combing" {
  var doodle = curls()
  place = spots(doodle)[150]
  tap(edit doodle, :pin, place + spot(10, 10))
  doodle.flick(1.0)
  run(edit doodle, 300)
  slide(edit doodle, :comb, place, place + spot(-1500, 0))
  expect pins_in(living(doodle)) == [place] and spots(doodle).has(place)
}

test "a pin that's dragged takes the line with it, and one that's tapped comes out" {
  var doodle = dash()
  tap(edit doodle, :pin, spot(0, 900))
  expect pins_in(living(doodle)) == []
  tap(edit doodle, :pin, spot(2900, 30))
  expect pins_in(living(doodle)) == [spot(2920, 0)]

  slide(edit doodle, :pin, spot(2920, 0), spot(2800, 500))
  run(edit doodle, 30)
  doodle.let_go()
  expect pins_in(living(doodle)).size == 1
    and pins_in(living(doodle))[0].distance(spot(2800, 500)) < 100.0

  tap(edit doodle, :pin, spot(2800, 500))
  run(edit doodle, 200)
  expect pins_in(living(doodle)) == [] and spots(doodle)[74].distance(spot(2920, 0)) < 10.0
}

test "a pin stays in if it's dragged back to where it was, or if a press on it is cut off" {
  var doodle = dash()
  tap(edit doodle, :pin, spot(40, 0))
  if each(true, false) {
    slide(edit doodle, :pin, spot(40, 0), spot(40, 600))
    doodle.drag(spot(40, 0))
    doodle.lift()
  } else {
    doodle.press(:pin, spot(40, 0), 200.0)
    doodle.let_go()
  }

  expect pins_in(living(doodle)).size == 1
}

test "a slow tap pins a running line where it was pressed" {
  var doodle = curls()
  doodle.flick(1.0)
  place = spots(doodle)[150]
  doodle.press(:pin, place, 200.0)
  run(edit doodle, 30)
  doodle.lift()
  expect pins_in(living(doodle)) == [place]
}

type Notch = Int where -1 <= it <= 1

// A hand comes down on a pin or on the bare line, and waits a while at each of its stops.
data PinGesture { is_on_pin: Bool, stops: [Notch; 2], is_slow: Bool, is_finished: Bool }

test "a pin moves only if it's dragged, and comes out only if it's tapped" (
  gestures: [PinGesture; 4],
) {
  set_time_limit(2m)
  var doodle = dash()
  doodle.flick(1.0)
  run(edit doodle, 150)
  for gesture in gestures {
    before = pins_in(living(doodle))
    bare = spots(doodle).last_where(at => before.all(pin => pin.distance(at) > 300.0))
      else panic("the line is all pins")
    place = if gesture.is_on_pin and before.last() is some(pin) { pin } else { bare }
    doodle.press(:pin, place, 200.0)
    for stop in gesture.stops {
      doodle.drag(place + spot(F64(stop) * 400.0, 0))
      if gesture.is_slow { run(edit doodle, 15) }
    }

    if gesture.is_finished { doodle.lift() } else { doodle.let_go() }

    (after, others) = (pins_in(living(doodle)), before.filter(pin => pin != place))
    is_dragged = gesture.stops.any(stop => stop != 0)
    comes_out = before.has(place) and gesture.is_finished and not is_dragged
    expect others.all(pin => after.has(pin))
    expect after.size == others.size + if comes_out { 0 } else { 1 }
    expect is_dragged or comes_out or after.has(place)
  }
}

// This leaves out the part by the root, which is fixed to the paper.
fn free_part(doodle: Doodle) -> List<Vector> { spots(doodle)[20..] }

test "a squashed flourish flattens, springs back past its height, and settles close to it" {
  var doodle = curls()
  before = height_of(free_part(doodle))
  slide(edit doodle, :squash, spot(0, 0), spot(0, 2000))
  run(edit doodle, 40)
  expect height_of(free_part(doodle)) < 0.75 * before

  doodle.lift()
  var tallest = 0.0
  for _ in 0..70 {
    doodle.tick()
    tallest = max(tallest, height_of(free_part(doodle)))
  }

  expect tallest > 1.02 * before
  expect (height_of(free_part(doodle)) - before).abs() < 0.05 * before and doodle.squash is none
}

test "a flourish that's squashed by a run of quick taps springs back all the way" {
  var doodle = curls()
  before = height_of(free_part(doodle))
  for _ in 0..6 {
    tap(edit doodle, :squash, spot(0, 0))
    run(edit doodle, 12)
  }

  run(edit doodle, 300)
  expect (height_of(free_part(doodle)) - before).abs() < 0.05 * before
}

type Pause = Int where 0 <= it <= 40

test "however squashes follow each other, the line springs back to where it was" (
  squashes: [((Notch, Notch), Pause, Pause); 4],
) {
  set_time_limit(5m)
  var doodle = curls(growing: 250, resting: 250)
  before = spots(doodle)
  for ((x, y), held, waited) in squashes {
    doodle.press(:squash, spot(0, 0), 200.0)
    doodle.drag(spot(F64(x), F64(y)) * 2000.0)
    run(edit doodle, held)
    doodle.lift()
    run(edit doodle, waited)
  }

  while doodle.squash is not none { doodle.tick() }

  // On average, each point is back within the space between two strands.
  after = spots(doodle)
  strays = List.filled_by(before.size, at => after[at].distance(before[at]))
  expect strays.sum() / F64(before.size) < 215.0
}

test "growth waits during a squash, and goes on after it, even if it's done twice" {
  var doodle = curls()
  doodle.flick(1.0)
  size = spots(doodle).size
  for _ in 0..2 {
    tap(edit doodle, :squash, spot(0, 0))
    run(edit doodle, 40)
  }

  expect spots(doodle).size == size
  run(edit doodle, 100)
  expect spots(doodle).size > size
}

test "a part that's stroked during the rebound lengthens once that's over" {
  var doodle = dash()
  tap(edit doodle, :squash, spot(0, 0))
  run(edit doodle, 20)
  slide(edit doodle, :stroke, spot(0, -500), spot(0, 500))
  doodle.lift()
  run(edit doodle, 200)
  expect spots(doodle).size > 76 + 10
}

test "a swipe lengthens the line, whatever is done just before or after it" (
  tool: Tool,
  comes_first: Bool,
  held: Pause,
  waited: Pause,
) {
  var doodle = dash()
  if not comes_first { swipe(edit doodle) }

  // This is on bare paper, out of any tool's reach.
  doodle.press(tool, spot(0, 2000), 200.0)
  run(edit doodle, held)
  doodle.lift()
  run(edit doodle, waited)
  if comes_first { swipe(edit doodle) }

  run(edit doodle, 200)
  expect spots(doodle).size > 76
}

test "a hard yank on the tail sets it growing, and the letter springs back into shape" {
  var doodle = dash()
  slide(edit doodle, :stroke, spot(3000, 0), spot(4000, -3000))
  doodle.lift()
  run(edit doodle, 240)
  expect spots(doodle).size > 150
  for i in 0..60 {
    expect spots(doodle)[i].distance(spot(-3000.0 + 80.0 * F64(i), 0)) < 80.0
  }
}

test "at its size limit it can't be flicked, and a stroke ruffles it without marring the letter" {
  var doodle = dash()
  doodle.flourish = Flourish.of(doodle.sketch, limit: 76)
  doodle.flick(1.0)
  slide(edit doodle, :stroke, spot(0, -900), spot(0, 100))
  expect spots(doodle).size == 76 and spots(doodle).any(at => at.y > 20.0)
  expect not doodle.growth.is_running
  expect doodle.flourish is some(flourish) and flourish.beads.all(bead => bead.home is not none)
}

// The line once it has burst and come to rest, either full grown or with some way to go.
fn spilled(is_full_grown: Bool) -> Doodle {
  var doodle = grown_to(if is_full_grown { scrap_limit } else { scrap_limit - 60 })
  doodle.calm()
  run(edit doodle, 600)
  expect not living(doodle).tears.is_empty()
  doodle
}

fn farthest_out(doodle: Doodle) -> Vector {
  spots(doodle).max_by(at => at.length()) else panic("there's no line")
}

test "a line that has burst can be pinned on the desk and dragged by the pin, even at its limit" {
  var doodle = spilled(each(false, true))
  (place, size) = (farthest_out(doodle), spots(doodle).size)
  expect not doodle.sketch.sheet.has(place)
  tap(edit doodle, :pin, place)
  slide(edit doodle, :comb, place, place * 1.5)
  doodle.lift()
  expect pins_in(living(doodle)) == [place]

  further = place + place.unit() * 600.0
  slide(edit doodle, :pin, place, further)
  run(edit doodle, 60)
  doodle.lift()
  expect pins_in(living(doodle)).size == 1 and pins_in(living(doodle))[0].distance(further) < 100.0
  expect spots(doodle).has(pins_in(living(doodle))[0]) and spots(doodle).size == size
}

test "a line that has burst can be squashed and springs back, even at its limit" {
  var doodle = spilled(each(false, true))
  (before, size) = (height_of(free_part(doodle)), spots(doodle).size)
  slide(edit doodle, :squash, spot(0, 0), spot(0, 2000))
  run(edit doodle, 40)
  expect height_of(free_part(doodle)) < 0.75 * before

  doodle.lift()
  run(edit doodle, 70)
  expect (height_of(free_part(doodle)) - before).abs() < 0.05 * before
  expect doodle.squash is none and spots(doodle).size == size
}

test "stroking a line that has burst takes it to its limit, and no further" {
  var doodle = spilled(false)
  for _ in 0..12 {
    slide(edit doodle, :stroke, farthest_out(doodle), farthest_out(doodle) * 0.7)
    doodle.lift()
  }

  expect spots(doodle).size == scrap_limit
}

test "a pin that's dragged to the end of the desk comes out at a tap where it's shown" {
  set_time_limit(10m)
  var doodle = full_grown(:r)
  place = spots(doodle).max_by(at => at.x) else panic("there's no line")
  slide(edit doodle, :pin, place, spot(26_000, place.y))
  run(edit doodle, 900)
  for _ in 0..10 {
    run(edit doodle, 25)
    var dropped = copy doodle
    dropped.lift()
    shown = pins_in(living(dropped))[0]
    expect shown.x > 19_500.0
    tap(edit dropped, :pin, shown)
    expect pins_in(living(dropped)) == []
  }
}
