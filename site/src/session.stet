// What each command does, and what time does, from the opening of the page to its closing.
import ./alphabet { Letter }
import ./doodle { Doodle }
import ./hand { Hand, Tool }
import ./history { History, Step }
import ./scene { Prop, Scene }
import ./sheet { Sheet }
import ./sketch { Sketch }
import ./timeline { Moment, Timeline }
import ./vector { Vector }

part proofs/session

pub type Command =
  | new_sheet(Sheet)
  | borrow(Letter, Sheet)
  | wake
  | press(tool: Tool, at: Vector, reach: F64)
  | drag(to: Vector)
  | lift
  | let_go
  | flick
  | calm
  | undo
  | redo
  | wind(moments_back: Size)
  | wind_to_burst

pub type Session {
  pub readonly doodle: Doodle,
  pub readonly timeline: Timeline = Timeline(),
  moments_back: Size = 0,  // How far it's wound back. The present waits unless this is 0.
  approach: Hand? = none,  // A finger or a comb that's down, but has yet to touch the line.
  pub readonly history: History = History(),
  seed: Int,
  pub readonly moments_taken: Int = 0,
  revision: Int = 0,      // This rises whenever work is done, and never falls.
  is_fresh: Bool = true,  // No work has been done since the sheet was new.
}
  claim @moments_back <= @timeline.moments.size
  claim @moments_back == 0 or @doodle.hand is none
  claim @approach is none or @doodle.hand is none

pub fn Session.new(take doodle: Doodle, seed: Int) -> Session { Session { doodle, seed } }

// The line may come to a hand that's holding still.
pub fn Session.glide(edit self) {
  if edit @approach is some(approach) { approach.glide() }
  @make_contact()
}

pub fn Session.scene(self) -> Scene {
  var shown = if @moment_shown() is some(moment) {
    Scene.of_moment(moment.doodle)
  } else {
    Scene.of(@doodle)
  }

  if @approach is some(approach) {
    shown = Scene { ..shown, prop: Prop.of(approach), is_approaching: true, is_asleep: false }
  }

  Scene {
    ..shown,
    can_undo: @history.can_undo(),
    can_redo: @history.can_redo(),
    revision: if @is_fresh { none } else { @revision },
    has_burst: @doodle.has_burst(),
    moments: @timeline.moments.size,
    moments_back: @moments_back,
  }
}

// This is none unless it's wound back.
fn Session.moment_shown(self) -> Moment? {
  if @moments_back == 0 { none } else { @timeline.moments[@timeline.moments.size - @moments_back] }
}

// Growing is work, and settling isn't.
pub fn Session.tick(edit self) {
  claim @has_noted_work_since(old @revision)
    or (identical(@doodle.sketch, old @doodle.sketch)
      and @doodle.flourish?.line.points.size == old @doodle.flourish?.line.points.size)

  // The present waits while it's wound back.
  claim if old @moments_back > 0 { identical(self, old self) }

  // A tick makes up no moment, and never loses the last instant with a whole margin.
  claim every moment in @timeline.moments {
    (old @timeline).has(moment.doodle) or identical(moment.doodle.value, old @doodle)
  }

  claim if @doodle.has_burst() and not (old @doodle).has_burst() {
    @timeline.is_last_whole(old @doodle)
  }

  claim if (old @doodle).has_burst() and (old @timeline).last_whole() is some(at) {
    @timeline.is_last_whole((old @timeline).moments[at].doodle)
  }

  if @moments_back > 0 { return }
  size = @doodle.flourish?.beads.size
  is_due = @timeline.is_due() and @doodle.is_lively()
  if is_due { @keep(@doodle) }

  // Any tick may tear the margin, even at rest, and by then it's too late to take a copy.
  whole = if is_due or @doodle.has_burst() { none } else { some(copy @doodle) }
  @doodle.tick()
  if @doodle.has_burst() and take whole is some(last_whole) { @keep(last_whole) }

  @timeline.tick()
  if @doodle.flourish?.beads.size != size { @note_work() }
}

fn Session.keep(edit self, take moment: Doodle) {
  @history.make_room(edit @timeline)
  @moments_taken += 1
  @timeline.add(@moments_taken, moment)
}

spec fn Session.has_noted_work_since(self, revision: Int) -> Bool {
  @revision > revision and not @is_fresh
}

// Either the hand has changed nothing at all, or it hasn't missed and counts as work.
spec fn Session.has_missed_or_touched(self, before: Session) -> Bool {
  hand = @doodle.hand
    else return identical(self, Session { ..before, approach: @approach, history: @history })
      and @history.has_steps_of(before.history)

  not @doodle.is_missed_by(hand) and @has_noted_work_since(before.revision)
}

fn Session.note_work(edit self) {
  @revision += 1
  @is_fresh = false
}

pub fn Session.obey(edit self, command: Command) {
  // Between gestures, nothing but a new sheet changes the ink or the pins without counting as work.
  claim if old @doodle.hand is none and command is not :new_sheet(_) | :borrow(..) {
    @has_noted_work_since(old @revision)
      or (@doodle.hand is none
        and identical(@doodle.sketch, old @doodle.sketch)
        and (old @doodle.flourish is none or identical(@doodle.flourish, old @doodle.flourish)))
  }

  claim if command is :press(..) | :drag(_) | :lift and old @doodle.hand is none {
    @has_missed_or_touched(old self)
  }

  // Winding only looks, once it has cut off any gesture and calmed the line.
  claim if command is :wind(_) | :wind_to_burst {
    identical(self, Session {
      ..old self,
      doodle: @doodle,
      moments_back: @moments_back,
      approach: none,
      history: @history,
    })
      and @history.has_steps_of(old @history)
      and identical(@doodle.flourish?.line, old @doodle.flourish?.line)
  }

  claim if command is :wind(_) { @doodle.hand is none and not @doodle.growth.is_running }

  claim if command is :wind(_) | :wind_to_burst and old @doodle.hand is none {
    identical(@doodle.flourish, old @doodle.flourish)
      and identical(@doodle.squash, old @doodle.squash)
      and (old @doodle.growth.is_running or identical(@doodle, old @doodle))
  }

  // Anything else interrupts the gesture that's under way.
  if command is not :drag(_) | :lift { @doodle.let_go() }
  if command is not :drag(_) {
    @approach = none
    _ = @history.take_bookmark()
  }

  match command {
    :new_sheet(sheet) => @start(Sketch(sheet))
    :borrow(letter, sheet) => {
      @start(letter.written_on(sheet))
      @doodle.calm()
    }
    :wake => if @doodle.flourish is none {
      @history.record(@present())
      @doodle.wake()
    }
    :press(tool, at, reach) => {
      var pressed = @doodle_to_touch()
      pressed.press(tool, at, reach)
      hand = pressed.hand else return
      if pressed.is_missed_by(hand) {
        @approach = hand
        @history.set_bookmark(@present())
      } else {
        @go_on_with(pressed)
      }
    }
    :drag(to) => {
      @doodle.drag(to)
      if edit @approach is some(approach) { approach.move_to(to) }
      @make_contact()
    }
    :lift => @doodle.lift()
    :let_go => {}
    :flick => {
      var flicked = @doodle_to_touch()
      flicked.flick(0.8)
      @go_on_with(flicked)
    }
    :calm => @doodle.calm()
    :undo => if @history.undo(@present()) is some(step) { @resume(step) }
    :redo => if @history.redo(@present()) is some(step) { @resume(step) }
    :wind(moments_back) => @wind(moments_back)
    :wind_to_burst => if @doodle.has_burst() and @timeline.last_whole() is some(at) {
      @wind(@timeline.moments.size - at)
    }
  }
}

fn Session.wind(edit self, moments_back: Size) {
  proved require @doodle.hand is none

  // Calming a line that's asleep would wake it, and it would settle some more.
  if @doodle.growth.is_running { @doodle.calm() }

  // An Undo or a new sheet in the same frame may have left fewer moments than the slider showed.
  @moments_back = min(moments_back, @timeline.moments.size)
}

fn Session.present(self) -> Step { Step { doodle: @doodle, timeline: @timeline } }

// A flick or a tool acts on the moment that's shown, once its own gesture has been cut off.
fn Session.doodle_to_touch(self) -> Doodle {
  moment = @moment_shown() else return @doodle
  var doodle = moment.doodle.into_owned()
  doodle.let_go()
  doodle.calm()
  doodle
}

// If a hand that was approaching the line has reached it, this begins its gesture.
fn Session.make_contact(edit self) {
  claim if old @doodle.hand is none { @has_missed_or_touched(old self) }

  hand = @approach else return
  var touched = @doodle_to_touch()
  if not touched.is_missed_by(hand) and @approach.take() is some(approach) {
    touched.receive(approach)
    @go_on_with(touched)
  }
}

// Takes up a doodle that has just been flicked or touched, as a step that Undo takes back.
fn Session.go_on_with(edit self, take touched: Doodle) {
  proved require @approach is none

  step = @history.take_bookmark() else @present()
  @history.record(step)
  if @moments_back > 0 { @timeline.end_at(@timeline.moments.size - @moments_back) }
  @moments_back = 0
  var before = replace(edit @doodle, touched)
  if @timeline.moments.is_empty() and @doodle.flourish is not none {
    // This may be the very touch that brings the stroke to life.
    before.wake()
    @keep(before)
  }

  @note_work()
}

// Takes up a doodle that has come out of the history.
fn Session.resume(edit self, take step: Step) {
  proved require @approach is none

  Step { doodle, timeline } = take step
  @moments_back = 0
  @doodle = doodle
  @timeline = timeline
  @doodle.calm()
  @note_work()
}

// Each sheet has its own seed, so the same letter never grows the same way twice.
fn Session.start(edit self, take sketch: Sketch) {
  @seed += 1
  @is_fresh = true
  if not @doodle.sketch.strokes.is_empty() { @history.record(@present()) }
  @moments_back = 0
  @doodle = Doodle(sketch, @seed)
  @timeline = Timeline()
}
