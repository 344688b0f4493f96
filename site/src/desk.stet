// The page's state, and all that changes it.
import ./camera { Camera }
import ./doodle { Doodle }
import ./flourish { ticks_per_second }
import ./inks { Ink }
import ./sheet { Sheet }
import ./sketch { Sketch }
import ./vector { Vector }

const tick_ms = 1000.0 / ticks_per_second

// However small the picture is, a thing can be taken hold of from this many pixels away.
const finger_pixels = 24.0

pub var doodle = Doodle(Sketch(sheet_for_window()), Random.below(1_000_000))
pub var ink = Ink.peacock
pub live camera = Camera.showing(@doodle.sketch.sheet.inset(0))

// The pointer that's down. Any other finger is ignored until it's lifted.
var pointer: Int? = none

fn sheet_for_window() -> Sheet {
  (width, height) = Window.size()
  if height > width { sheet.portrait } else { sheet.landscape }
}

task animate {
  run while not @doodle.is_asleep()

  var last_frame = await Window.next_frame(), owed_ms = tick_ms / 2.0
  loop {
    now = await Window.next_frame()

    // A slow device runs in slow motion, since catching up would only slow it further.
    owed_ms += min(now - last_frame, 2.0 * tick_ms)
    last_frame = now
    while owed_ms >= tick_ms {
      owed_ms -= tick_ms
      @doodle.tick()
    }
  }
}

fn frame_of(event: PointerEvent) -> Vector { Vector { x: event.width, y: event.height } }

fn spot_of(event: PointerEvent) -> Vector {
  @camera.spot_under(Vector { x: event.x, y: event.y }, frame_of(event))
}

pub fn press(event: PointerEvent) {
  if event.button != 0 or @pointer is not none { return }
  reach = finger_pixels * @camera.units_per_pixel(frame_of(event))
  if @doodle.press(spot_of(event), reach) { @pointer = event.id }
}

pub fn drag(event: PointerEvent) {
  if @pointer == event.id { @doodle.drag(spot_of(event)) }
}

pub fn lift(event: PointerEvent) {
  if @pointer != event.id { return }
  @pointer = none
  @doodle.lift()
}

pub fn cancel(event: PointerEvent) {
  if @pointer == event.id { let_go() }
}

fn let_go() {
  @pointer = none
  @doodle.let_go()
}

pub fn flick_or_calm() {
  let_go()
  if @doodle.growth.is_running { @doodle.calm() } else { @doodle.flick(0.8) }
}
