// The page's state, and the commands that wait for the next frame.
import router
import ./alphabet { Letter }
import ./camera { Camera }
import ./flick_me
import ./hand { Tool }
import ./inks { Ink }
import ./pointer
import ./scene { Scene }
import ./session { Command }
import ./sheet { Sheet }
import ./unsaved
import ./vector { Vector }

pub var scene = Scene.blank(sheet_for_window())
pub var ink = Ink.peacock
pub var camera = Camera.showing(@scene.bounds)
pub var commands: List<Command> = []

// Winding shows this many tears without their shreds flying again.
pub var settled_tears = 0

// The revision of the scene that was last saved.
var saved_revision: Int? = none

// This outlasts an Undo to before the line was alive, so that Redo finds it as it was.
var chosen_tool = Tool.stroke

// The tool that the page shows. Until a line is alive, that's the pen.
pub live tool_in_hand = if @scene.is_alive() { @chosen_tool } else { Tool.pen }

// The scene doesn't show a line that will come alive at the next frame.
live has_living_line = @scene.is_alive() or @commands.any(command => command is :wake | :flick)

// A press or a flick may bring the line to life, which never happens with Pen in hand.
live tool_to_take_up = if @chosen_tool == :pen and not @has_living_line {
  Tool.stroke
} else {
  @chosen_tool
}

// The tail has a ring until the line is alive, and then while the Stroke tool is in hand.
pub live ringed_tail = if not @scene.is_alive() or @tool_in_hand == :stroke {
  @scene.tail
} else {
  none
}

// The slider mustn't jump back while its last move waits.
pub live moments_back = if @commands.last() is some(:wind(to)) { to } else { @scene.moments_back }

fn sheet_for_window() -> Sheet {
  (width, height) = Window.size()
  if height > width { sheet.portrait } else { sheet.landscape }
}

// Every command comes this way, from a button, a key or the pointer.
pub fn send(command: Command) {
  if command is :press(..) | :flick { @chosen_tool = @tool_to_take_up }
  for meant in flick_me.interpret(command) {
    // Any other command ends the gesture that's under way.
    if meant is not :press(..) | :drag(_) { pointer.forget() }
    @commands.push(meant)
  }
}

// Takes the scene that the waiting commands have led to.
pub fn show(take next: Scene) {
  has_wound = @commands.any(command => command is :wind(_) | :wind_to_burst)
  @scene = next
  @commands = []
  if has_wound {
    @camera = Camera.showing(@scene.bounds)
    @settled_tears = @scene.tears.size
  } else {
    // The view holds still under a hand.
    if not pointer.is_down { @camera.follow(@scene.bounds) }
    @settled_tears = min(@settled_tears, @scene.tears.size)
  }
}

pub fn press(at: Vector, reach: F64) { send(:press(@tool_to_take_up, at, reach)) }

pub fn flick_or_calm() {
  send(if @scene.is_running() { :calm } else { :flick })
}

// With nothing to redo, this mustn't cut off a gesture. The scene doesn't show an Undo that waits.
pub fn redo() {
  if @scene.can_redo or @commands.has(:undo) { send(:redo) }
}

pub fn new_sheet() {
  @chosen_tool = :stroke
  send(:new_sheet(sheet_for_window()))
}

pub fn borrow(letter: Letter) {
  @chosen_tool = :stroke
  send(:borrow(letter, sheet_for_window()))
}

// Picking up any other tool puts down the pen, and the last stroke comes alive.
pub fn choose_tool(tool: Tool) {
  if tool == :pen and not @has_living_line { return }
  @chosen_tool = tool
  send(if tool == :pen { :let_go } else { :wake })
}

pub fn choose_ink(chosen: Ink) { @ink = chosen }

pub fn note_saved() {
  @saved_revision = unsaved.revision_saved_with(@scene, @saved_revision)
}

task ask_before_leaving {
  run while unsaved.has_work_to_lose(@scene, @saved_revision, @commands)

  await router.ask_before_leaving("Leave without saving your drawing?")
}
