// The part of the page that runs as Wasm, where a tick is several times as fast as in JavaScript.
// The doodle stays in here. The page sends it commands, and gets back a scene to draw.
import extra/undo
import ./alphabet { Letter }
import ./doodle { Doodle }
import ./hand { Tool }
import ./scene { Scene }
import ./sheet { Sheet }
import ./sketch { Sketch }
import ./vector { Vector }

const most_undos = 30

pub type Command =
  | new_sheet(Sheet)
  | borrow(Letter, Sheet)
  | wake
  | press(tool: Tool, at: Vector, reach: F64)
  | drag(to: Vector)
  | lift
  | let_go
  | flick
  | calm
  | undo
  | redo

pub unique type Studio {
  doodle: Doodle,
  history: undo.History<Doodle>,
  seed: Int,
  revision: Int = 0,      // This rises whenever work is done, and never falls.
  is_fresh: Bool = true,  // No work has been done since the sheet was new.
}

export fn Studio.new(sheet: Sheet, seed: Int) -> Studio {
  Studio {
    doodle: opening_doodle(sheet),
    history: undo.History<Doodle>.new(max_steps: most_undos),
    seed,
  }
}

// The page opens on a letter that has already been flicked, with a seed that was picked by eye.
fn opening_doodle(sheet: Sheet) -> Doodle {
  var doodle = Doodle(Letter.r.written_on(sheet), 14)
  doodle.flick(0.8)
  for _ in 0..480 { doodle.tick() }
  doodle.calm()
  for _ in 0..150 { doodle.tick() }
  doodle
}

// Obeys the commands, lets some time pass, and returns what there is to see.
export fn Studio.play(edit self, commands: [Command], ticks: Int) -> Scene {
  for command in commands { @obey(command) }

  // What Redo brings back is shown just as it was, before it has had time to settle.
  if commands.last() is not some(:redo) {
    for _ in 0..ticks { @tick() }
  }

  Scene {
    ..Scene.of(@doodle),
    can_undo: @history.can_undo(),
    can_redo: @history.can_redo(),
    revision: if @is_fresh { none } else { @revision },
  }
}

// Growing is work, and settling isn't.
fn Studio.tick(edit self) {
  claim @has_noted_work_since(old @revision)
    or (identical(@doodle.sketch, old @doodle.sketch)
      and @doodle.flourish?.line.points.size == old @doodle.flourish?.line.points.size)

  size = @doodle.flourish?.beads.size
  @doodle.tick()
  if @doodle.flourish?.beads.size != size { @note_work() }
}

spec fn Studio.has_noted_work_since(self, revision: Int) -> Bool {
  @revision > revision and not @is_fresh
}

fn Studio.note_work(edit self) {
  @revision += 1
  @is_fresh = false
}

fn Studio.obey(edit self, command: Command) {
  // Between gestures, nothing but a new sheet changes the ink or the pins without counting as work.
  claim if old @doodle.hand is none and command is not :new_sheet(_) | :borrow(..) {
    @has_noted_work_since(old @revision)
      or (@doodle.hand is none
        and identical(@doodle.sketch, old @doodle.sketch)
        and (old @doodle.flourish is none or identical(@doodle.flourish, old @doodle.flourish)))
  }

  // Anything else interrupts the gesture that's under way.
  if command is not :drag(_) | :lift { @doodle.let_go() }

  match command {
    :new_sheet(sheet) => @start(Sketch(sheet))
    :borrow(letter, sheet) => {
      @start(letter.written_on(sheet))
      @doodle.calm()
    }
    :wake => if @doodle.flourish is none {
      @history.record(@doodle)
      @doodle.wake()
    }
    :press(tool, at, reach) => {
      before = copy @doodle
      @doodle.press(tool, at, reach)
      if @doodle.hand is not none {
        @history.record(before)
        @note_work()
      }
    }
    :drag(to) => @doodle.drag(to)
    :lift => @doodle.lift()
    :let_go => {}
    :flick => {
      @history.record(@doodle)
      @doodle.flick(0.8)
      @note_work()
    }
    :calm => @doodle.calm()
    :undo => if @history.undo(edit @doodle) { @resume() }
    :redo => if @history.redo(edit @doodle) { @resume() }
  }
}

// Takes up a doodle that has come out of the history.
fn Studio.resume(edit self) {
  @doodle.calm()
  @note_work()
}

// Each sheet has its own seed, so the same letter never grows the same way twice.
fn Studio.start(edit self, take sketch: Sketch) {
  @seed += 1
  @is_fresh = true
  before = replace(edit @doodle, Doodle(sketch, @seed))
  if not before.sketch.strokes.is_empty() { @history.record(before) }
}

// Nothing calls this. It shows that Undo and then Redo gives back the very doodle, whatever the
// earlier one has settled into between them.
pub fn Studio.undo_and_redo(edit self, take settled: Doodle) {
  require @history.can_undo(), @doodle.hand is none
  claim identical(@doodle.sketch, old @doodle.sketch)
  claim identical(@doodle.flourish, old @doodle.flourish)
  claim identical(@doodle.squash, old @doodle.squash)
  claim not @doodle.growth.is_running and @history.can_undo()

  @obey(:undo)
  @doodle = settled
  @obey(:redo)
}
