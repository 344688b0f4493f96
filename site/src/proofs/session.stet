// Undo and Redo give back what you had. These rules span several commands, so no one function can
// claim them.
part of session

// The proofs below are about commands that return, which they say by asking for some answer here.
fn Session.after(take self, command: Command) -> Session? {
  @obey(command)
  self
}

// This stands for any settling or growing between two commands, as long as it keeps no new moment.
spec fn Session.has_only_changed_doodle(self, before: Session) -> Bool {
  identical(self, Session { ..before, journal: @journal })
    and @journal.has_only_changed_doodle(before.journal)
}

// Undo and then Redo gives back the very doodle, whatever the earlier one has settled into.
pub proof fn redo_gives_back_what_was_undone(
  before: Session,
  undone: Session,
  settled: Session,
  redone: Session,
) {
  require before.journal.history.can_undo(), before.journal.doodle.hand is none
  require identical(before.after(:undo), some(undone))
  require settled.has_only_changed_doodle(undone)
  require identical(settled.after(:redo), some(redone))
  claim identical(redone.journal.doodle.sketch, before.journal.doodle.sketch)
  claim identical(redone.journal.doodle.flourish, before.journal.doodle.flourish)
  claim identical(redone.journal.doodle.squash, before.journal.doodle.squash)
  claim identical(redone.journal.timeline, before.journal.timeline)
  claim not redone.journal.doodle.growth.is_running and redone.journal.history.can_undo()
}

// A flick carries on with the very line of the moment that's shown, and drops just the later ones.
pub proof fn a_flick_carries_on_from_the_moment_shown(before: Session, carried: Session) {
  require before.journal.moments_back > 0
  require identical(before.after(:flick), some(carried))

  spec moments = before.journal.timeline.moments
  spec kept = moments[..moments.size - before.journal.moments_back + 1]
  claim identical(carried.journal.timeline.moments[..], kept)
  claim if kept[kept.size - 1].doodle.flourish is some(shown) {
    carried.journal.doodle.flourish is some(flourish) and identical(flourish.line, shown.line)
  }
}

// One Undo then gives back the line that was wound back from, whatever has grown since.
pub proof fn undo_gives_back_what_was_wound_back_from(
  before: Session,
  carried: Session,
  grown: Session,
  undone: Session,
) {
  require before.journal.moments_back > 0
  require identical(before.after(:flick), some(carried))
  require grown.has_only_changed_doodle(carried)
  require identical(grown.after(:undo), some(undone))
  claim identical(undone.journal.doodle.flourish, before.journal.doodle.flourish)
  claim identical(undone.journal.timeline, before.journal.timeline)
    and undone.journal.moments_back == 0
}
