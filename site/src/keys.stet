// The keyboard has shortcuts for the buttons, and a cursor that stands in for the pointer.
import widgets/shortcuts { Command }
import ./desk
import ./hand { Tool }
import ./pointer
import ./saving
import ./vector { Vector }

const cursor_step = 120.0

// No real pointer has this id.
const cursor_id = -1

type Shortcut = flick | choose(Tool) | undo | redo | save

const commands: List<Command<Shortcut>> = [
  Command { id: :flick, label: "Flick or calm", keys: "f" },
  Command { id: :choose(:stroke), label: "Stroke", keys: "1" },
  Command { id: :choose(:comb), label: "Comb", keys: "2" },
  Command { id: :choose(:pin), label: "Pin", keys: "3" },
  Command { id: :choose(:squash), label: "Squash", keys: "4" },
  Command { id: :choose(:pen), label: "Pen", keys: "5" },
  Command { id: :undo, label: "Undo", keys: "mod+z" },
  Command { id: :redo, label: "Redo", keys: "mod+shift+z" },
  Command { id: :redo, label: "Redo", keys: "mod+y" },
  Command { id: :save, label: "Save drawing", keys: "mod+s" },
]

var listener = shortcuts.Listener()

// This shows from the first use of an arrow key or Space, until the picture loses the focus.
pub var cursor: Vector? = none

pub fn run_shortcut(event: KeyEvent) {
  shortcut = @listener.press(event, commands) else return
  if event.repeat { return }
  match shortcut {
    :flick => if desk.scene.can_flick() { desk.flick_or_calm() }
    :choose(tool) => if desk.scene.stage != :blank { desk.choose_tool(tool) }
    :undo => desk.send(:undo)
    :redo => desk.redo()
    :save => if desk.scene.has_ink() { saving.save() }
  }
}

table direction_of(key: Str) -> Vector? {
  "ArrowLeft"  => Vector { x: -1.0 }
  "ArrowRight" => Vector { x: 1.0 }
  "ArrowUp"    => Vector { y: -1.0 }
  "ArrowDown"  => Vector { y: 1.0 }
  else         => none
}

pub fn steer_cursor(event: KeyEvent) {
  at = @cursor else Vector {}
  if direction_of(event.key) is some(direction) {
    moved = desk.camera.nearest_in_view(at + direction * cursor_step)
    @cursor = moved
    pointer.drag(cursor_id, moved)
  } else if event.key == " " {
    @cursor = at
    if not event.repeat { pointer.press(cursor_id, at, 2.0 * cursor_step) }
  } else {
    return
  }

  event.prevent_default()
}

pub fn release_key(event: KeyEvent) {
  if event.key == " " { pointer.lift(cursor_id) }
}

pub fn hide_cursor() {
  @cursor = none
  pointer.cancel(cursor_id)
}
