// The page's state, and all that changes it.
import ./alphabet { Letter }
import ./camera { Camera }
import ./flourish { ticks_per_second }
import ./hand { Tool }
import ./inks { Ink }
import ./scene { Scene }
import ./sheet { Sheet }
import ./studio { Command, Studio }
import ./vector { Vector }

const tick_ms = 1000.0 / ticks_per_second

// However small the picture is, a thing can be taken hold of from this many pixels away.
const finger_pixels = 24.0

pub var scene = Scene.blank(sheet_for_window())
pub var tool = Tool.stroke
pub var ink = Ink.peacock
pub var camera = Camera.showing(@scene.bounds)

// Until then, the tail has a label that says what to do with it.
pub var has_been_flicked = false

// These wait for the next frame.
var commands: List<Command> = []

// The pointer that's down. Any other finger is ignored until it's lifted.
var pointer: Int? = none

fn sheet_for_window() -> Sheet {
  (width, height) = Window.size()
  if height > width { sheet.portrait } else { sheet.landscape }
}

// A var can't hold a value that lives in Wasm, so this task has the studio.
task animate {
  var studio = Studio(@scene.sheet, Random.below(1_000_000))
  var last_frame = await Window.next_frame(), owed_ms = tick_ms / 2.0
  loop {
    now = await Window.next_frame()

    // A slow device runs in slow motion, since catching up would only slow it further.
    owed_ms += min(now - last_frame, 2.0 * tick_ms)
    last_frame = now
    ticks = (owed_ms / tick_ms).to_int_clamped(0, 2)
    owed_ms -= F64(ticks) * tick_ms
    if ticks == 0 { continue }

    @scene = studio.play(@commands, ticks)
    @commands = []
    if @scene.is_running() { @has_been_flicked = true }

    // The view holds still under a hand.
    if @pointer is none { @camera.follow(@scene.bounds) }
    if @scene.is_asleep { await until not @commands.is_empty() }
  }
}

fn frame_of(event: PointerEvent) -> Vector { Vector { x: event.width, y: event.height } }

fn spot_of(event: PointerEvent) -> Vector {
  @camera.spot_under(Vector { x: event.x, y: event.y }, frame_of(event))
}

pub fn press(event: PointerEvent) {
  if event.button != 0 or @pointer is not none { return }
  @pointer = event.id
  reach = finger_pixels * @camera.units_per_pixel(frame_of(event))
  @commands.push(:press(@tool, spot_of(event), reach))
}

pub fn drag(event: PointerEvent) {
  if @pointer == event.id { @commands.push(:drag(spot_of(event))) }
}

pub fn lift(event: PointerEvent) {
  if @pointer != event.id { return }
  @pointer = none
  @commands.push(:lift)
}

pub fn cancel(event: PointerEvent) {
  if @pointer == event.id { interrupt_with(:let_go) }
}

fn interrupt_with(command: Command) {
  @pointer = none
  @commands.push(command)
}

pub fn flick_or_calm() {
  interrupt_with(if @scene.is_running() { :calm } else { :flick })
}

pub fn undo() { interrupt_with(:undo) }

pub fn new_sheet() {
  @tool = :stroke
  interrupt_with(:new_sheet(sheet_for_window()))
}

pub fn borrow(letter: Letter) {
  @tool = :stroke
  interrupt_with(:borrow(letter, sheet_for_window()))
}

// Picking up a tool puts down the pen, and the last stroke comes alive.
pub fn choose_tool(chosen: Tool) {
  @tool = chosen
  interrupt_with(:wake)
}

pub fn choose_ink(chosen: Ink) { @ink = chosen }
