// The present doodle with all of its past: the moments to wind back to, and the steps to undo.
import ./doodle { Doodle }
import ./history { History, Step }
import ./scene { Scene }
import ./timeline { Moment, Timeline }
import ./vector { Vector }
import ./work { Work }

pub type Journal {
  pub readonly doodle: Doodle,
  pub readonly timeline: Timeline = Timeline(),
  pub readonly moments_back: Size = 0,  // How far it's wound back.
  pub readonly moments_taken: Int = 0,
  pub readonly history: History = History(),
  pub readonly work: Work = Work(),
}
  claim @moments_back <= @timeline.moments.size
  claim @moments_back == 0 or @doodle.hand is none

pub fn Journal.new(take doodle: Doodle) -> Journal { Journal { doodle } }

// Nothing has changed but the doodle and how far it's wound back. A bookmark is no change, since it
// isn't a step yet.
pub spec fn Journal.has_past_of(self, before: Journal) -> Bool {
  identical(self, Journal {
    ..before,
    doodle: @doodle,
    moments_back: @moments_back,
    history: @history,
  }) and @history.has_steps_of(before.history)
}

pub spec fn Journal.has_only_changed_doodle(self, before: Journal) -> Bool {
  identical(self, Journal { ..before, doodle: @doodle })
}

pub fn Journal.scene(self) -> Scene {
  shown = if @moment_shown() is some(moment) {
    Scene.of_moment(moment.doodle)
  } else {
    Scene.of(@doodle)
  }

  Scene {
    ..shown,
    can_undo: @history.can_undo(),
    can_redo: @history.can_redo(),
    revision: @work.revision(),
    has_burst: @doodle.has_burst(),
    moments: @timeline.moments.size,
    moments_back: @moments_back,
  }
}

// This is none unless it's wound back.
fn Journal.moment_shown(self) -> Moment? {
  if @moments_back == 0 { none } else { @timeline.moments[@timeline.moments.size - @moments_back] }
}

fn Journal.present(self) -> Step { Step { doodle: @doodle, timeline: @timeline } }

// Growing is work, and settling isn't.
pub fn Journal.tick(edit self) {
  claim @work.was_noted_since(old @work)
    or (identical(@doodle.sketch, old @doodle.sketch)
      and @doodle.flourish?.line.points.size == old @doodle.flourish?.line.points.size)

  // The present waits while it's wound back.
  claim if old @moments_back > 0 { identical(self, old self) }

  // Time neither begins a gesture nor ends one.
  claim (@doodle.hand is none) == (old @doodle.hand is none)
  claim (@history.bookmark is none) == (old @history.bookmark is none)

  // A tick makes up no moment, and never loses the last instant with a whole margin.
  claim every moment in @timeline.moments {
    (old @timeline).has(moment.doodle) or identical(moment.doodle.value, old @doodle)
  }

  claim if @doodle.has_burst() and not (old @doodle).has_burst() {
    @timeline.is_last_whole(old @doodle)
  }

  claim if (old @doodle).has_burst() and (old @timeline).last_whole() is some(at) {
    @timeline.is_last_whole((old @timeline).moments[at].doodle)
  }

  if @moments_back > 0 { return }
  size = @doodle.flourish?.beads.size
  is_due = @timeline.is_due() and @doodle.is_lively()
  if is_due { @keep(@doodle) }

  // Any tick may tear the margin, even at rest, and by then it's too late to take a copy.
  whole = if is_due or @doodle.has_burst() { none } else { some(copy @doodle) }
  @doodle.tick()
  if @doodle.has_burst() and take whole is some(last_whole) { @keep(last_whole) }

  @timeline.tick()
  if @doodle.flourish?.beads.size != size { @work.note() }
}

fn Journal.keep(edit self, take doodle: Doodle) {
  @history.make_room(edit @timeline)
  @moments_taken += 1
  @timeline.add(@moments_taken, doodle)
}

// Takes up a new sheet. Replacing a blank one isn't a step.
pub fn Journal.start(edit self, take doodle: Doodle) {
  if not @doodle.sketch.strokes.is_empty() { @history.record(@present()) }
  @moments_back = 0
  @doodle = doodle
  @timeline = Timeline()
  @work.start_afresh()
}

// Bringing the last stroke to life is a step, but it isn't work.
pub fn Journal.wake(edit self) {
  if @doodle.flourish is not none { return }
  @history.record(@present())
  @doodle.wake()
}

pub fn Journal.flick(edit self) {
  proved require @history.bookmark is none

  var flicked = @doodle_to_touch()
  flicked.flick(0.8)
  @go_on_with(flicked)
}

pub fn Journal.calm(edit self) { @doodle.calm() }

// A flick or a tool acts on the moment that's shown, once its own gesture has been cut off.
pub fn Journal.doodle_to_touch(self) -> Doodle {
  moment = @moment_shown() else return @doodle
  var doodle = moment.doodle.into_owned()
  doodle.let_go()
  doodle.calm()
  doodle
}

// If the gesture that's under way becomes a step, Undo will go back to now.
pub fn Journal.set_bookmark(edit self) { @history.set_bookmark(@present()) }

// Takes up a doodle that has just been flicked or touched, as a step that Undo takes back.
pub fn Journal.go_on_with(edit self, take touched: Doodle) {
  step = @history.take_bookmark() else @present()
  @history.record(step)
  if @moments_back > 0 { @timeline.end_at(@timeline.moments.size - @moments_back) }
  @moments_back = 0
  var before = replace(edit @doodle, touched)
  if @timeline.moments.is_empty() and @doodle.flourish is not none {
    // This may be the very touch that brings the stroke to life.
    before.wake()
    @keep(before)
  }

  @work.note()
}

pub fn Journal.drag(edit self, to: Vector) { @doodle.drag(to) }

pub fn Journal.end_gesture(edit self, is_finished: Bool) {
  if is_finished { @doodle.lift() } else { @doodle.let_go() }
  _ = @history.take_bookmark()
}

pub fn Journal.undo(edit self) {
  proved require @history.bookmark is none

  if @history.undo(@present()) is some(step) { @resume(step) }
}

pub fn Journal.redo(edit self) {
  proved require @history.bookmark is none

  if @history.redo(@present()) is some(step) { @resume(step) }
}

fn Journal.resume(edit self, take step: Step) {
  proved require @history.bookmark is none

  Step { doodle, timeline } = take step
  @moments_back = 0
  @doodle = doodle
  @timeline = timeline
  @doodle.calm()
  @work.note()
}

pub fn Journal.wind(edit self, moments_back: Size) {
  proved require @doodle.hand is none

  // Calming a line that's asleep would wake it, and it would settle some more.
  if @doodle.growth.is_running { @doodle.calm() }

  // An Undo or a new sheet in the same frame may have left fewer moments than the slider showed.
  @moments_back = min(moments_back, @timeline.moments.size)
}

pub fn Journal.wind_to_burst(edit self) {
  proved require @doodle.hand is none

  if @doodle.has_burst() and @timeline.last_whole() is some(at) {
    @wind(@timeline.moments.size - at)
  }
}
