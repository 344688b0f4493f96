// Everything on the sheet, from the first touch of the pen to the last curl.
import ./flourish { Flourish, ticks_per_second }
import ./growth { Growth }
import ./hand { Hand, Tool }
import ./pen { Nib }
import ./sketch { Sketch }
import ./squash { Squash }
import ./vector { Vector }

// The tail can't be taken hold of at once, since the letter's next stroke may begin there.
const waking_ticks = 40

// Left alone, the flourish slows down and then sleeps, so that it needs no more frames.
const drowsy_ticks = 4 * ticks_per_second
const sleeping_ticks = 10 * ticks_per_second

pub type Doodle {
  pub readonly sketch: Sketch,  // The initial. What's written once it's alive is in the flourish.
  pub readonly flourish: Flourish? = none,  // This is none until the last stroke has come alive.
  pub readonly growth: Growth,
  pub readonly hand: Hand? = none,
  pub readonly squash: Squash? = none,
  nib: Nib? = none,  // This is none unless the pen is writing.
  quiet_ticks: Int = 0,
}
  claim 0 <= @quiet_ticks <= sleeping_ticks

  // A squash keeps a place for each bead, so the line mustn't grow until it's over.
  claim if @squash is some(squash) {
    @flourish is some(flourish) and flourish.beads.size == squash.shape.size
  }

  // Once a line is alive, nothing that a doodler does puts another in its place.
  claim every method {
    if old @flourish is some(earlier) {
      @flourish is some(flourish) and flourish.line.follows_from(earlier.line)
    }
  }

  // Nor does the initial change then, and only a pen in hand adds to the writing.
  claim every method {
    if old @flourish is some(earlier) and @flourish is some(flourish) {
      identical(@sketch, old @sketch)
        and flourish.initial_ink == earlier.initial_ink
        and (flourish.line.dry_ink == earlier.line.dry_ink or @hand?.grip == :pen)
    }
  }

pub fn Doodle.new(take sketch: Sketch, seed: Int) -> Doodle {
  Doodle { sketch, growth: Growth(seed) }
}

pub fn Doodle.is_asleep(self) -> Bool { @quiet_ticks >= sleeping_ticks }

pub fn Doodle.has_burst(self) -> Bool {
  @flourish is some(flourish) and not flourish.line.margin.is_whole
}

// Whether a living line is growing, has a tool on it or is rebounding, and not just settling.
pub fn Doodle.is_lively(self) -> Bool {
  flourish = @flourish else return false
  @growth.is_running
    or @hand is not none
    or @squash is not none
    or flourish.beads.any(bead => bead.vigor > 0.0)
}

pub fn Doodle.is_pen_empty(self) -> Bool { pen.is_empty(@sketch, @flourish) }

// Where the tail is, if it can be taken hold of.
pub fn Doodle.tail(self) -> Vector? {
  if @flourish is some(flourish) { return flourish.tail() }
  if @quiet_ticks >= waking_ticks { @sketch.tail() } else { none }
}

// Brings the last stroke to life, if it isn't yet.
pub fn Doodle.wake(edit self) {
  @quiet_ticks = 0
  if @flourish is none { @flourish = Flourish.of(@sketch) }
}

pub fn Doodle.flick(edit self, strength: F64) {
  @wake()
  if @flourish is some(flourish) and not flourish.line.is_full_grown() { @growth.flick(strength) }
}

// Stops the growth, and leaves the flourish awake to settle.
pub fn Doodle.calm(edit self) {
  @growth.calm()
  @quiet_ticks = waking_ticks
}

// Puts a hand down. `reach` is how far from a thing it may be and still take hold of it.
pub fn Doodle.press(edit self, tool: Tool, at: Vector, reach: F64) {
  proved require @hand is none
  claim identical(@growth, old @growth)
  claim if tool == :pen and old @flourish is some(earlier) {
    @flourish is some(flourish)
      and pen.has_only_written(earlier, flourish, @sketch)
      and (@hand is none) == (not @sketch.sheet.has(at) or (old self).is_pen_empty())
      and (@hand is not none or identical(flourish, earlier))
  }

  if (tool == :stroke or @flourish is none)
      and @tail() is some(tail)
      and tail.distance(at) <= reach {
    @wake()
    @hand = Hand(:tail, at, reach)
  } else if tool != :pen and edit @flourish is some(flourish) {
    @hand = Hand.holding(tool, at, reach, edit flourish)
    if tool == :squash { @squash = @squash?.again() else Squash(flourish) }
  } else {
    // Until a line is alive, any tool writes.
    @nib = pen.put_down(at, edit @sketch, edit @flourish)
    if @nib is not none { @hand = Hand(:pen, at, reach) }
  }
}

pub fn Doodle.is_missed_by(self, hand: Hand) -> Bool {
  @flourish is some(flourish) and hand.misses(flourish)
}

// Takes on a hand that came down on bare paper, and has now reached the line.
pub fn Doodle.receive(edit self, take hand: Hand) {
  proved require @hand is none

  @hand = hand
}

pub fn Doodle.drag(edit self, to: Vector) {
  claim identical(@growth, old @growth)
  claim if old @flourish is some(earlier) {
    @flourish is some(flourish) and pen.has_only_written(earlier, flourish, @sketch)
  }

  edit hand = @hand else return
  hand.move_to(to)
  if hand.grip == :pen and edit @nib is some(nib) { nib.draw_to(to, edit @sketch, edit @flourish) }
}

pub fn Doodle.lift(edit self) { @end_gesture(is_finished: true) }

// Ends a gesture that was interrupted, which neither flicks the tail nor takes a pin out.
pub fn Doodle.let_go(edit self) { @end_gesture(is_finished: false) }

fn Doodle.end_gesture(edit self, is_finished: Bool) {
  var hand = @hand.take() else return
  @nib = none
  @quiet_ticks = 0
  if edit @flourish is some(flourish) { hand.leave(edit flourish, is_finished) }
  match hand.grip {
    :pen if @flourish is none => @sketch.end_stroke()
    :tail if is_finished => @flick(hand.flick_strength())
    else => {}
  }
}

pub fn Doodle.tick(edit self) {
  // That function counts the links that have grown, and nothing says that the count can't overflow.
  claim never panics except [growth.Growth.grow]
  claim @flourish?.line.dry_ink == old @flourish?.line.dry_ink

  is_busy = @hand is not none or @growth.is_running
  @quiet_ticks = if is_busy { 0 } else { min(@quiet_ticks + 1, sleeping_ticks) }

  edit flourish = @flourish else return
  if edit @hand is some(hand) { hand.touch(edit flourish) }
  if edit @squash is some(squash) {
    // Growth waits until the rebound is over.
    squash.tick(
      edit flourish,
      if @hand is some(hand) and hand.grip == :rulers { hand.drag() } else { none },
    )
    if squash.is_over() { @squash = none }
  } else {
    @growth.feed(edit flourish)
  }

  flourish.tick(strain: @growth.strain())

  if @quiet_ticks > drowsy_ticks {
    alertness = F64(sleeping_ticks - @quiet_ticks) / (sleeping_ticks - drowsy_ticks)
    flourish.each_bead((_, edit bead) => bead.velocity *= alertness)
  }
}
