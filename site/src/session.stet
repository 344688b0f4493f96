// What each command does, and what time does, from the opening of the page to its closing.
import ./alphabet { Letter }
import ./doodle { Doodle }
import ./gesture { Gesture, has_missed_or_touched }
import ./hand { Tool }
import ./journal { Journal }
import ./scene { Scene }
import ./sheet { Sheet }
import ./sketch { Sketch }
import ./vector { Vector }

part proofs/session

pub type Command =
  | new_sheet(Sheet)
  | borrow(Letter, Sheet)
  | wake
  | press(tool: Tool, at: Vector, reach: F64)
  | drag(to: Vector)
  | lift
  | let_go
  | flick
  | calm
  | undo
  | redo
  | wind(moments_back: Size)
  | wind_to_burst

pub type Session { pub readonly journal: Journal, gesture: Gesture = Gesture(), seed: Int }
  claim @gesture.agrees_with(@journal)

pub fn Session.new(take doodle: Doodle, seed: Int) -> Session {
  Session { journal: Journal(doodle), seed }
}

pub fn Session.scene(self) -> Scene { @gesture.shown_in(@journal.scene()) }

pub fn Session.tick(edit self) {
  @journal.tick()
  @gesture.tick(edit @journal)
}

pub fn Session.obey(edit self, command: Command) {
  spec before = old @journal.doodle

  // Between gestures, nothing but a new sheet changes the ink or the pins without counting as work.
  claim if before.hand is none and command is not :new_sheet(_) | :borrow(..) {
    @journal.work.was_noted_since(old @journal.work)
      or (@journal.doodle.hand is none
        and identical(@journal.doodle.sketch, before.sketch)
        and (before.flourish is none or identical(@journal.doodle.flourish, before.flourish)))
  }

  claim if command is :press(..) | :drag(_) | :lift and before.hand is none {
    has_missed_or_touched(old @journal, @journal)
  }

  claim if command is not :new_sheet(_) | :borrow(..) { @seed == old @seed }

  // Winding only looks, once it has cut off any gesture and calmed the line.
  claim if command is :wind(_) | :wind_to_burst {
    @gesture.approach is none
      and @journal.has_past_of(old @journal)
      and identical(@journal.doodle.flourish?.line, before.flourish?.line)
  }

  claim if command is :wind(_) {
    @journal.doodle.hand is none and not @journal.doodle.growth.is_running
  }

  claim if command is :wind(_) | :wind_to_burst and before.hand is none {
    identical(@journal.doodle.flourish, before.flourish)
      and identical(@journal.doodle.squash, before.squash)
      and (before.growth.is_running or identical(@journal.doodle, before))
  }

  // Anything but a drag ends the gesture that's under way, and only lifting finishes it.
  if command is not :drag(_) { @gesture.end(edit @journal, is_finished: command == :lift) }

  match command {
    :new_sheet(sheet) => @start(Sketch(sheet))
    :borrow(letter, sheet) => {
      @start(letter.written_on(sheet))
      @journal.calm()
    }
    :wake => @journal.wake()
    :press(tool, at, reach) => @gesture.press(tool, at, reach, edit @journal)
    :drag(to) => @gesture.drag(to, edit @journal)
    :lift | :let_go => {}
    :flick => @journal.flick()
    :calm => @journal.calm()
    :undo => @journal.undo()
    :redo => @journal.redo()
    :wind(moments_back) => @journal.wind(moments_back)
    :wind_to_burst => @journal.wind_to_burst()
  }
}

// Each sheet has its own seed, so the same letter never grows the same way twice.
fn Session.start(edit self, take sketch: Sketch) {
  @seed += 1
  @journal.start(Doodle(sketch, @seed))
}
