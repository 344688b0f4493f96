// The label on the tail's ring: when it shows, and what a press on it means.
import ./desk
import ./hand { is_too_far_for_a_tap }
import ./label { Label }
import ./session { Command }
import ./vector { Vector }

// It isn't needed once any line has run.
var is_retired = false

pub fn retire() { @is_retired = true }

// The picture shows it there, and a press finds it there.
pub live label = if desk.ringed_tail is some(tail) and not @is_retired {
  some(Label.hung_from(Vector.of(tail), desk.camera))
} else {
  none
}

fn covers(at: Vector) -> Bool {
  desk.ringed_tail is some(tail) and @label is some(shown) and shown.covers(at - Vector.of(tail))
}

// Until the line is alive, a press on the label may begin another stroke. So its commands are held
// back for as long as it could still be a tap.
data Tap { at: Vector, reach: F64, held: List<Command> }

var tap: Tap? = none

// What the studio should get for a command. A tap on the label is a flick.
pub fn interpret(command: Command) -> List<Command> {
  match (command, @tap.take()) {
    (:press(_, at, _), _) if covers(at) and desk.scene.is_alive() => [:flick]
    (:press(_, at, reach), _) if covers(at) => hold_back(Tap { at, reach, held: [] }, command)
    (:drag(to), some(pressed)) if is_too_far_for_a_tap(to - pressed.at, pressed.reach) =>
      pressed.held + [command]
    (:drag(_), some(pressed)) => hold_back(pressed, command)
    (:lift, some(_)) => [:flick]
    else => [command]
  }
}

fn hold_back(take pressed: Tap, command: Command) -> List<Command> {
  pressed.held.push(command)
  @tap = pressed
  []
}
