// Takes a hand from its press to its lifting.
//
// A finger or a comb may come down on bare paper, and is then only approaching the line. The doodle
// knows nothing of it until they touch, and then Undo goes back to how things were at the press.
import ./hand { Hand, Tool }
import ./journal { Journal }
import ./scene { Prop, Scene }
import ./vector { Vector }

pub type Gesture { pub readonly approach: Hand? = none }

pub fn Gesture.new() -> Gesture { Gesture {} }

// The press is bookmarked for as long as a hand is approaching, and the doodle has no hand then.
pub spec fn Gesture.agrees_with(self, journal: Journal) -> Bool {
  (@approach is none) == (journal.history.bookmark is none)
    and (@approach is none or journal.doodle.hand is none)
}

// Either the hand has changed nothing at all, or it hasn't missed and counts as work.
pub spec fn has_missed_or_touched(before: Journal, after: Journal) -> Bool {
  if after.doodle.hand is some(hand) {
    not after.doodle.is_missed_by(hand) and after.work.was_noted_since(before.work)
  } else {
    after.has_past_of(before)
      and identical(after.doodle, before.doodle)
      and after.moments_back == before.moments_back
  }
}

pub fn Gesture.press(edit self, tool: Tool, at: Vector, reach: F64, edit journal: Journal) {
  proved require @approach is none, journal.doodle.hand is none

  var pressed = journal.doodle_to_touch()
  pressed.press(tool, at, reach)
  hand = pressed.hand else return
  if pressed.is_missed_by(hand) {
    @approach = hand
    journal.set_bookmark()
  } else {
    journal.go_on_with(pressed)
  }
}

pub fn Gesture.drag(edit self, to: Vector, edit journal: Journal) {
  proved require @agrees_with(journal)

  edit hand = @approach else return journal.drag(to)
  hand.move_to(to)
  @make_contact(edit journal)
}

// The line may come to a hand that's holding still.
pub fn Gesture.tick(edit self, edit journal: Journal) {
  proved require @agrees_with(journal)

  edit hand = @approach else return
  hand.glide()
  @make_contact(edit journal)
}

// Hands the doodle a finger or a comb that has reached the line.
fn Gesture.make_contact(edit self, edit journal: Journal) {
  proved require journal.doodle.hand is none
  claim has_missed_or_touched(old journal, journal)

  var touched = journal.doodle_to_touch()
  if @approach is some(hand) and not touched.is_missed_by(hand) {
    touched.receive(hand)
    journal.go_on_with(touched)
    @approach = none
  }
}

pub fn Gesture.end(edit self, edit journal: Journal, is_finished: Bool) {
  @approach = none
  journal.end_gesture(is_finished)
}

// A hand that's approaching is drawn too, and keeps the page awake.
pub fn Gesture.shown_in(self, take scene: Scene) -> Scene {
  hand = @approach else return scene
  Scene { ..scene, prop: Prop.of(hand), is_approaching: true, is_asleep: false }
}
