// The page's state, and all that changes it.
import router
import ./alphabet { Letter }
import ./camera { Camera }
import ./flourish { ticks_per_second }
import ./hand { Tool, is_too_far_for_a_tap }
import ./inks { Ink }
import ./label { Label }
import ./scene { Scene }
import ./session { Command }
import ./sheet { Sheet }
import ./studio { Studio }
import ./unsaved
import ./vector { Vector }

const tick_ms = 1000.0 / ticks_per_second

pub var scene = Scene.blank(sheet_for_window())
pub var tool = Tool.stroke
pub var ink = Ink.peacock
pub var camera = Camera.showing(@scene.bounds)

// Until a line is alive, the pen is in hand, and `tool` waits its turn.
pub live tool_in_hand = if @scene.is_alive() { @tool } else { Tool.pen }

// The tail has a ring until the line is alive, and then while the Stroke tool is in hand.
pub live ringed_tail = if @tool == :stroke or not @scene.is_alive() { @scene.tail } else { none }

// Until the first flick, the ring has a label that says what to do with it.
var has_been_flicked = false

// The picture shows it there, and a press finds it there.
pub live tail_label = if @ringed_tail is some(tail) and not @has_been_flicked {
  some(Label.hung_from(Vector.of(tail), @camera))
} else {
  none
}

// Winding shows this many tears without their shreds flying again.
pub var settled_tears = 0

// These wait for the next frame.
var commands: List<Command> = []

// The slider mustn't jump back while its last move waits.
pub live moments_back = if @commands.last() is some(:wind(to)) { to } else { @scene.moments_back }

// The scene doesn't show a line that will come alive at the next frame.
live has_living_line = @scene.is_alive() or @commands.any(command => command is :wake | :flick)

// The pointer that's down. Any other finger is ignored until it's lifted.
var pointer: Int? = none

// When the pen comes down on the label, its commands are held back in case that's only a tap.
data LabelPress { at: Vector, reach: F64, held: List<Command> }

var label_press: LabelPress? = none

// The revision of the scene that was last saved.
var saved_revision: Int? = none

fn sheet_for_window() -> Sheet {
  (width, height) = Window.size()
  if height > width { sheet.portrait } else { sheet.landscape }
}

// A var can't hold a value that lives in Wasm, so this task has the studio.
task animate {
  var studio = Studio(@scene.sheet, Random.below(1_000_000))
  var last_frame = await Window.next_frame(), owed_ms = tick_ms / 2.0
  loop {
    now = await Window.next_frame()

    // A slow device runs in slow motion, since catching up would only slow it further.
    owed_ms += min(now - last_frame, 2.0 * tick_ms)
    last_frame = now
    ticks = (owed_ms / tick_ms).to_int_clamped(0, 2)
    owed_ms -= F64(ticks) * tick_ms
    if ticks == 0 { continue }

    @scene = studio.play(@commands, ticks)
    has_wound = @commands.any(command => command is :wind(_) | :wind_to_burst)
    @commands = []
    if @scene.is_running() { @has_been_flicked = true }

    if has_wound {
      @camera = Camera.showing(@scene.bounds)
      @settled_tears = @scene.tears.size
    } else {
      // The view holds still under a hand.
      if @pointer is none { @camera.follow(@scene.bounds) }
      @settled_tears = min(@settled_tears, @scene.tears.size)
    }

    if @scene.is_asleep { await until not @commands.is_empty() }
  }
}

// A button or a key that's let go in another window may never be reported.
task let_go_on_blur {
  loop {
    await Window.wait_for(["blur"])
    if @pointer is some(id) { cancel(id) }
  }
}

task ask_before_leaving {
  run while unsaved.has_work_to_lose(@scene, @saved_revision, @commands)

  await router.ask_before_leaving("Leave without saving your drawing?")
}

pub fn note_saved() {
  @saved_revision = unsaved.revision_saved_with(@scene, @saved_revision)
}

// If the same pointer is pressed again, then its lifting was missed, and it starts afresh.
pub fn press(id: Int, at: Vector, reach: F64) {
  if @pointer is some(other) and other != id { return }
  @pointer = id
  @label_press = none
  ready_stroke_tool()
  if not is_on_label(at) {
    @commands.push(:press(@tool, at, reach))
  } else if @scene.is_alive() {
    flick_or_calm()
  } else {
    @label_press = LabelPress { at, reach, held: [:press(@tool, at, reach)] }
  }
}

// A line never comes alive with Pen in hand, even if that was chosen before an Undo.
fn ready_stroke_tool() {
  if @tool == :pen and not @has_living_line { @tool = :stroke }
}

fn is_on_label(at: Vector) -> Bool {
  @ringed_tail is some(tail) and @tail_label is some(shown) and shown.covers(at - Vector.of(tail))
}

pub fn drag(id: Int, to: Vector) {
  if @pointer != id { return }
  edit pressed = @label_press else {
    @commands.push(:drag(to))
    return
  }

  pressed.held.push(:drag(to))
  if is_too_far_for_a_tap(to - pressed.at, pressed.reach) {
    @commands.extend(pressed.held)
    @label_press = none
  }
}

pub fn lift(id: Int) {
  if @pointer == id {
    end_gesture_with(if @label_press is none { :lift } else { :flick })
  }
}

pub fn cancel(id: Int) {
  if @pointer == id { end_gesture_with(:let_go) }
}

fn end_gesture_with(command: Command) {
  @pointer = none
  @label_press = none
  @commands.push(command)
}

pub fn flick_or_calm() {
  ready_stroke_tool()
  end_gesture_with(if @scene.is_running() { :calm } else { :flick })
}

pub fn undo() { end_gesture_with(:undo) }

// With nothing to redo, this mustn't cut off a gesture. The scene doesn't show an Undo that waits.
pub fn redo() {
  if @scene.can_redo or @commands.has(:undo) { end_gesture_with(:redo) }
}

pub fn wind_back(moments: Size) { end_gesture_with(:wind(moments)) }
pub fn wind_to_burst() { end_gesture_with(:wind_to_burst) }

pub fn new_sheet() {
  @tool = :stroke
  end_gesture_with(:new_sheet(sheet_for_window()))
}

pub fn borrow(letter: Letter) {
  @tool = :stroke
  end_gesture_with(:borrow(letter, sheet_for_window()))
}

// Picking up any other tool puts down the pen, and the last stroke comes alive.
pub fn choose_tool(chosen: Tool) {
  if chosen == :pen and not @has_living_line { return }
  @tool = chosen
  end_gesture_with(if chosen == :pen { :let_go } else { :wake })
}

pub fn choose_ink(chosen: Ink) { @ink = chosen }
