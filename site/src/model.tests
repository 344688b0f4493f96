// A plain model of Undo, Redo and winding, which keeps lists of doodles and of their moments.
import ./calligraphy
import ./doodle { Doodle, grown_to }
import ./flourish { Flourish }
import ./hand { Grip, Tool }
import ./moves { Move, commands_for }
import ./samples { living }
import ./scene { Scene }
import ./session { Command }
import ./studio {
  Studio, doodle_of, journal_of, likeness, line_of, moments_of, pass_tick, studio_with,
}
import ./vector { Vector }

data Entry { doodle: Doodle, moments: List<Flourish> }

// A hand that has touched nothing yet, and what Undo will go back to if it does.
data Miss { grip: Grip, at: Vector, before: Entry }

type Model {
  earlier: List<Entry> = [],
  later: List<Entry> = [],
  moments: List<Flourish> = [],
  shown: Int? = none,  // The position of the moment that it's wound back to.
  miss: Miss? = none,
}

// Whether a tool counts on its way between two spots. A finger reaches 5.75 mm, and a comb 18.75.
fn counts(grip: Grip, from: Vector, to: Vector, line: Flourish) -> Bool {
  gaps = line.beads.map(bead => bead.at.distance_to_segment(from, to))
  match grip {
    :finger => gaps.any(gap => gap <= 230.0)
    :comb => gaps.any(gap => gap < 750.0)
    else => true
  }
}

fn Model.add_step(edit self, take step: Entry) {
  @earlier.push(step)
  @later.clear()
}

// Follows the hand, and returns whether the command flicks the doodle or begins to work on it.
fn Model.is_touched_by(edit self, command: Command, grip: Grip?, before: Entry) -> Bool {
  line = if @shown is some(at) { some(@moments[at]) } else { before.doodle.flourish }
  (from, to) = match (command, @miss.take()) {
    (:press(_, at, _), _) => (at, at)
    (:drag(at), some(miss)) => (miss.at, at)
    else => return command == :flick
  }

  held = grip else return false
  if line is some(it) and not counts(held, from, to, it) {
    @miss = Miss { grip: held, at: to, before }
  }

  @miss is none
}

fn Model.expect_touch(
  edit self,
  command: Command,
  take before: Doodle,
  after: Doodle,
  scene: Scene,
) {
  if @shown.take() is some(at) {
    // The pen makes its dot as it comes down.
    var carried = copy @moments[at]
    if command is :press(:pen, ..) {
      dot = living(after).later_ink().last() else panic("there's no dot")
      expect dot.from == dot.to and carried.write(dot)
    }

    expect living(after).line == carried.line and scene.is_running() == (command == :flick)
    @moments.truncate(at + 1)
  } else if @moments.is_empty() and scene.is_alive() {
    before.wake()
    @moments.push(living(before))
  }
}

fn Model.expect_undo_or_redo(edit self, is_undo: Bool, before: Entry, after: Doodle, scene: Scene) {
  wanted = if is_undo { @earlier.pop() } else { @later.pop() }
  expect likeness(after) == likeness(wanted?.doodle else before.doodle)
  step = wanted else return
  expect not scene.is_running()
  if is_undo { @later.push(before) } else { @earlier.push(before) }
  @moments = step.moments
  @shown = none
}

fn Model.expect_to_match(self, studio: Studio, scene: Scene) {
  expect scene.can_undo == not @earlier.is_empty() and scene.can_redo == not @later.is_empty()
  expect moments_of(studio) == @moments and scene.is_wound_back() == (@shown is not none)
  if @shown is some(at) {
    expect scene.pieces == calligraphy.pieces(@moments[at].line.points, scene.sheet)
  }
}

// Gives the studio a command, and expects it to do what the model does.
fn Model.obey(edit self, command: Command, edit studio: Studio) {
  var before = Entry { doodle: doodle_of(studio), moments: @moments }
  if command is not :drag(_) | :lift { before.doodle.let_go() }
  scene = studio.play([command], 0)
  after = doodle_of(studio)
  is_touch = @is_touched_by(command, scene.prop?.grip, before)
  match command {
    _ if is_touch => {
      @add_step(before)
      @expect_touch(command, before.doodle, after, scene)
    }
    :undo | :redo => @expect_undo_or_redo(command == :undo, before, after, scene)
    :wake if before.doodle.flourish is none => @add_step(before)
    :new_sheet(_) => {
      if not before.doodle.sketch.strokes.is_empty() { @add_step(before) }
      @moments = []
      @shown = none
    }
    :wind(back) => {
      expect likeness(after) == likeness(before.doodle) and not scene.is_running()
      @shown = if back == 0 or @moments.is_empty() { none } else { max(@moments.size - back, 0) }
    }
    else => if @shown is not none { expect likeness(after) == likeness(before.doodle) }
  }

  @expect_to_match(studio, scene)
}

// It's up to the studio when to keep a moment, but that has to be the doodle as it was.
fn Model.tick(edit self, edit studio: Studio) {
  before = copy doodle_of(studio)
  pass_tick(edit studio)
  if @shown is not none {
    expect likeness(doodle_of(studio)) == likeness(before)
    return
  }

  // The line may come to a hand that's holding still. If it's at rest, that's its first moment.
  if @miss is some(miss) and counts(miss.grip, miss.at, miss.at, line_of(studio)) {
    @add_step(miss.before)
    @miss = none
    if @moments.is_empty() and not before.is_lively() { @moments.push(line_of(studio)) }
  }

  if journal_of(studio).timeline.moments.size > @moments.size { @moments.push(living(before)) }
}

fn expect_to_agree(take doodle: Doodle, moves: [Move]) {
  var studio = studio_with(doodle), model = Model {}
  for move in moves {
    for command in commands_for(move, paper: doodle_of(studio).sketch.sheet) {
      model.obey(command, edit studio)
    }

    for _ in 0..8 { model.tick(edit studio) }
  }
}

test "Undo, Redo and winding agree with plain lists of doodles and their moments" (
  is_burst: Bool,
  moves: [Move; 30],
) {
  set_time_limit(5m)
  expect_to_agree(grown_to(if is_burst { 260 } else { 40 }), moves)
}

test "they agree when the line grows into a hand that's holding still" {
  hold = Move.gesture(each(Tool.stroke, Tool.comb), (3, -2), (3, -2), false)
  expect_to_agree(grown_to(40), [hold] + List.filled(50, Move.wait) + [:undo, :redo])
}
