// What each command does, and what time does, from the opening of the page to its closing.
import ./alphabet { Letter }
import ./doodle { Doodle }
import ./hand { Hand, Tool }
import ./journal { Journal }
import ./scene { Prop, Scene }
import ./sheet { Sheet }
import ./sketch { Sketch }
import ./vector { Vector }

part proofs/session

pub type Command =
  | new_sheet(Sheet)
  | borrow(Letter, Sheet)
  | wake
  | press(tool: Tool, at: Vector, reach: F64)
  | drag(to: Vector)
  | lift
  | let_go
  | flick
  | calm
  | undo
  | redo
  | wind(moments_back: Size)
  | wind_to_burst

pub type Session {
  pub readonly journal: Journal,
  approach: Hand? = none,  // A finger or a comb that's down, but has yet to touch the line.
  seed: Int,
}
  claim @approach is none or @journal.doodle.hand is none

pub fn Session.new(take doodle: Doodle, seed: Int) -> Session {
  Session { journal: Journal(doodle), seed }
}

pub fn Session.scene(self) -> Scene {
  scene = @journal.scene()
  approach = @approach else return scene
  Scene { ..scene, prop: Prop.of(approach), is_approaching: true, is_asleep: false }
}

pub fn Session.tick(edit self) { @journal.tick() }

// The line may come to a hand that's holding still.
pub fn Session.glide(edit self) {
  if edit @approach is some(approach) { approach.glide() }
  @make_contact()
}

// Either the hand has changed nothing at all, or it hasn't missed and counts as work.
spec fn has_missed_or_touched(before: Journal, after: Journal) -> Bool {
  if after.doodle.hand is some(hand) {
    not after.doodle.is_missed_by(hand) and after.work.was_noted_since(before.work)
  } else {
    after.has_past_of(before)
      and identical(after.doodle, before.doodle)
      and after.moments_back == before.moments_back
  }
}

pub fn Session.obey(edit self, command: Command) {
  spec before = old @journal.doodle

  // Between gestures, nothing but a new sheet changes the ink or the pins without counting as work.
  claim if before.hand is none and command is not :new_sheet(_) | :borrow(..) {
    @journal.work.was_noted_since(old @journal.work)
      or (@journal.doodle.hand is none
        and identical(@journal.doodle.sketch, before.sketch)
        and (before.flourish is none or identical(@journal.doodle.flourish, before.flourish)))
  }

  claim if command is :press(..) | :drag(_) | :lift and before.hand is none {
    has_missed_or_touched(old @journal, @journal)
  }

  claim if command is not :new_sheet(_) | :borrow(..) { @seed == old @seed }

  // Winding only looks, once it has cut off any gesture and calmed the line.
  claim if command is :wind(_) | :wind_to_burst {
    @approach is none
      and @journal.has_past_of(old @journal)
      and identical(@journal.doodle.flourish?.line, before.flourish?.line)
  }

  claim if command is :wind(_) {
    @journal.doodle.hand is none and not @journal.doodle.growth.is_running
  }

  claim if command is :wind(_) | :wind_to_burst and before.hand is none {
    identical(@journal.doodle.flourish, before.flourish)
      and identical(@journal.doodle.squash, before.squash)
      and (before.growth.is_running or identical(@journal.doodle, before))
  }

  // Anything but a drag ends the gesture that's under way, and only lifting finishes it.
  if command is not :drag(_) {
    @approach = none
    @journal.end_gesture(is_finished: command == :lift)
  }

  match command {
    :new_sheet(sheet) => @start(Sketch(sheet))
    :borrow(letter, sheet) => {
      @start(letter.written_on(sheet))
      @journal.calm()
    }
    :wake => @journal.wake()
    :press(tool, at, reach) => {
      var pressed = @journal.doodle_to_touch()
      pressed.press(tool, at, reach)
      hand = pressed.hand else return
      if pressed.is_missed_by(hand) {
        @approach = hand
        @journal.set_bookmark()
      } else {
        @journal.go_on_with(pressed)
      }
    }
    :drag(to) => {
      @journal.drag(to)
      if edit @approach is some(approach) { approach.move_to(to) }
      @make_contact()
    }
    :lift | :let_go => {}
    :flick => @journal.flick()
    :calm => @journal.calm()
    :undo => @journal.undo()
    :redo => @journal.redo()
    :wind(moments_back) => @journal.wind(moments_back)
    :wind_to_burst => @journal.wind_to_burst()
  }
}

// If a hand that was approaching the line has reached it, this begins its gesture.
fn Session.make_contact(edit self) {
  claim if old @journal.doodle.hand is none { has_missed_or_touched(old @journal, @journal) }

  hand = @approach else return
  var touched = @journal.doodle_to_touch()
  if not touched.is_missed_by(hand) and @approach.take() is some(approach) {
    touched.receive(approach)
    @journal.go_on_with(touched)
  }
}

// Each sheet has its own seed, so the same letter never grows the same way twice.
fn Session.start(edit self, take sketch: Sketch) {
  @seed += 1
  @journal.start(Doodle(sketch, @seed))
}
