// The page's state, and all that changes it.
import ./camera { Camera }
import ./inks { Ink }
import ./sheet { Sheet }
import ./sketch { Sketch }
import ./vector { Vector }

pub var sketch = Sketch(sheet_for_window())
pub var ink = Ink.peacock
pub live camera = Camera.showing(@sketch.sheet.inset(0))

// The pointer that's down. Any other finger is ignored until it's lifted.
var pointer: Int? = none

fn sheet_for_window() -> Sheet {
  (width, height) = Window.size()
  if height > width { sheet.portrait } else { sheet.landscape }
}

fn spot_of(event: PointerEvent) -> Vector {
  @camera.spot_under(Vector { x: event.x, y: event.y }, Vector { x: event.width, y: event.height })
}

pub fn press(event: PointerEvent) {
  if event.button != 0 or @pointer is not none { return }
  if @sketch.begin_stroke(spot_of(event)) { @pointer = event.id }
}

pub fn drag(event: PointerEvent) {
  if @pointer == event.id { @sketch.draw_to(spot_of(event)) }
}

pub fn lift(event: PointerEvent) {
  if @pointer != event.id { return }
  @pointer = none
  @sketch.end_stroke()
}
