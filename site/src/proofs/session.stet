// Undo and Redo give back what you had. These rules span several commands, so no one function can
// claim them.
part of session

// The proofs below are about commands that return, which they say by asking for some answer here.
fn Session.after(take self, command: Command) -> Session? {
  @obey(command)
  self
}

// This stands for any settling or growing between two commands, as long as it keeps no new moment.
spec fn Session.has_only_changed_doodle(self, before: Session) -> Bool {
  identical(self, Session { ..before, doodle: @doodle })
}

// Undo and then Redo gives back the very doodle, whatever the earlier one has settled into.
pub proof fn redo_gives_back_what_was_undone(
  before: Session,
  undone: Session,
  settled: Session,
  redone: Session,
) {
  require before.history.can_undo(), before.doodle.hand is none
  require identical(before.after(:undo), some(undone))
  require settled.has_only_changed_doodle(undone)
  require identical(settled.after(:redo), some(redone))
  claim identical(redone.doodle.sketch, before.doodle.sketch)
  claim identical(redone.doodle.flourish, before.doodle.flourish)
  claim identical(redone.doodle.squash, before.doodle.squash)
  claim identical(redone.timeline, before.timeline)
  claim not redone.doodle.growth.is_running and redone.history.can_undo()
}

// A flick carries on with the very line of the moment that's shown, and drops just the later ones.
pub proof fn a_flick_carries_on_from_the_moment_shown(before: Session, carried: Session) {
  require before.moments_back > 0
  require identical(before.after(:flick), some(carried))

  spec kept = before.timeline.moments[..before.timeline.moments.size - before.moments_back + 1]
  claim identical(carried.timeline.moments[..], kept)
  claim if kept[kept.size - 1].doodle.flourish is some(shown) {
    carried.doodle.flourish is some(flourish) and identical(flourish.line, shown.line)
  }
}

// One Undo then gives back the line that was wound back from, whatever has grown since.
pub proof fn undo_gives_back_what_was_wound_back_from(
  before: Session,
  carried: Session,
  grown: Session,
  undone: Session,
) {
  require before.moments_back > 0
  require identical(before.after(:flick), some(carried))
  require grown.has_only_changed_doodle(carried)
  require identical(grown.after(:undo), some(undone))
  claim identical(undone.doodle.flourish, before.doodle.flourish)
  claim identical(undone.timeline, before.timeline) and undone.moments_back == 0
}
