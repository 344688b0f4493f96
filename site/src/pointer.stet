// One pointer works on the sheet at a time. Any other finger is ignored until it's lifted.
import ./desk
import ./vector { Vector }

var id_down: Int? = none

pub live is_down = @id_down is not none

// If the same pointer is pressed again, then its lifting was missed, and it starts afresh.
pub fn press(id: Int, at: Vector, reach: F64) {
  if @id_down is some(other) and other != id { return }
  @id_down = id
  desk.press(at, reach)
}

pub fn drag(id: Int, to: Vector) {
  if @id_down == id { desk.send(:drag(to)) }
}

pub fn lift(id: Int) {
  if @id_down == id { desk.send(:lift) }
}

pub fn cancel(id: Int) {
  if @id_down == id { desk.send(:let_go) }
}

// Its gesture is over, even if it's still held down.
pub fn forget() { @id_down = none }

// A button or a key that's let go in another window may never be reported.
task let_go_on_blur {
  loop {
    await Window.wait_for(["blur"])
    if @id_down is some(id) { cancel(id) }
  }
}
