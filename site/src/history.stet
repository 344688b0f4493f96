// The steps that Undo and Redo can bring back.
import ./doodle { Doodle }
import ./timeline { Timeline, least_missed }

const most_undos = 30

pub data Step { doodle: Doodle, timeline: Timeline }

pub type History {
  steps: List<Step> = [],  // From the earliest to the latest, without the present.
  undos: Size = 0,         // This many come before the present, and the rest are Redo's.

  // This becomes a step if the gesture that's under way turns out to change anything.
  pub readonly bookmark: Step? = none,
}
  claim @undos <= @steps.size <= most_undos

pub fn History.new() -> History { History {} }

pub fn History.can_undo(self) -> Bool { @undos > 0 }
pub fn History.can_redo(self) -> Bool { @undos < @steps.size }

pub spec fn History.has_steps_of(self, other: History) -> Bool {
  identical(self, History { ..other, bookmark: @bookmark })
}

// Adds a step for Undo, which leaves nothing to redo.
pub fn History.record(edit self, take step: Step) {
  @steps.truncate(@undos)
  if @steps.size == most_undos { _ = @steps.remove(0) }
  @steps.push(step)
  @undos = @steps.size
}

pub fn History.set_bookmark(edit self, take step: Step) { @bookmark = step }
pub fn History.take_bookmark(edit self) -> Step? { @bookmark.take() }

// Trades the present for the step before it, if there is one.
pub fn History.undo(edit self, take present: Step) -> Step? {
  if not @can_undo() { return none }
  @undos -= 1
  replace(edit @steps[@undos], present)
}

// Trades the present for the step after it, if there is one.
pub fn History.redo(edit self, take present: Step) -> Step? {
  if not @can_redo() { return none }
  @undos += 1
  replace(edit @steps[@undos - 1], present)
}

// Makes room for the present to keep another moment. The steps share their moments with it, so the
// one that's least missed has to go from all of them.
pub fn History.make_room(edit self, edit present: Timeline) {
  var timelines = List<Timeline>()
  @each_timeline(edit present, (edit timeline) => timelines.push(timeline))
  number = least_missed(timelines) else return
  @each_timeline(edit present, (edit timeline) => timeline.forget(number))
}

fn History.each_timeline(edit self, edit present: Timeline, visit: fn(edit Timeline)) {
  visit(edit present)
  for edit step in @steps { visit(edit step.timeline) }
  if edit @bookmark is some(step) { visit(edit step.timeline) }
}
