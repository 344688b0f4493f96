// What a hand does to the flourish at each tick.
import ./flourish { Flourish }
import ./pins
import ./springs { steps_per_tick }
import ./vector { Vector }

pub type Tool = stroke | comb | pin | squash | pen

pub type Grip = pen | tail | finger | comb | new_pin | old_pin | rulers

pub const finger_reach = 230.0
pub const comb_reach = 750.0

pub type Hand {
  pub readonly grip: Grip,
  pub readonly at: Vector,
  pub readonly velocity: Vector = Vector {},         // Its recent average, in units for each step.
  pub readonly heading: Vector = Vector { x: 1.0 },  // The way that it last moved.
  start: Vector,
  reach: F64,               // How far from a thing it may be, and still take hold of it.
  before: Vector,           // Where it was at the last tick.
  has_moved: Bool = false,  // It has been too far for a tap, even if it has come back since.
}

pub fn Hand.new(grip: Grip, at: Vector, reach: F64) -> Hand {
  Hand { grip, at, start: at, reach, before: at }
}

// Puts a tool down on the flourish. This is none if there's nothing there for a pin to go into.
pub fn Hand.holding(tool: Tool, at: Vector, reach: F64, edit flourish: Flourish) -> Hand? {
  grip: Grip = match tool {
    :stroke => :finger
    :comb => :comb
    :squash => :rulers
    :pen => :pen
    :pin if pins.grasp(edit flourish, at, reach) => :old_pin
    :pin if pins.set_new(edit flourish, at, reach) => :new_pin
    :pin => return none
  }

  Hand(grip, at, reach)
}

pub fn Hand.move_to(edit self, spot: Vector) {
  @at = spot
  if is_too_far_for_a_tap(@drag(), @reach) { @has_moved = true }
}

pub fn is_too_far_for_a_tap(drag: Vector, reach: F64) -> Bool { drag.length() > reach / 3.0 }

// Whether it's a finger or a comb that has passed no part of the line since the last tick.
pub fn Hand.misses(self, flourish: Flourish) -> Bool {
  match @grip {
    :finger => flourish.beads.all(bead => @distance_from_sweep(bead.at) > finger_reach)
    :comb => flourish.beads.all(bead => @distance_from_sweep(bead.at) >= comb_reach)
    else => false
  }
}

// A tick in which it misses the line.
pub fn Hand.glide(edit self) {
  @gather_speed()
  @before = @at
}

fn Hand.gather_speed(edit self) {
  @velocity = @velocity.toward((@at - @before) / steps_per_tick, 0.4)
  @heading = (@heading + @velocity * 0.05).unit()
}

pub fn Hand.touch(edit self, edit flourish: Flourish) {
  @gather_speed()
  match @grip {
    :pen | :rulers => {}
    :tail => @haul(edit flourish, flourish.beads.size - 1)
    :finger => @stroke(edit flourish)
    :comb => @comb(edit flourish)
    :new_pin | :old_pin => if @has_moved and pins.loosen(edit flourish) is some(held) {
      @haul(edit flourish, held)
    }
  }

  @before = @at
}

pub fn Hand.drag(self) -> Vector { @at - @start }

pub fn Hand.leave(edit self, edit flourish: Flourish, is_finished: Bool) {
  // A quick gesture may begin and end between two ticks.
  @touch(edit flourish)

  // A tap on an old pin takes it away, and a drag only moves it.
  is_tap = is_finished and not @has_moved
  pins.put_down(edit flourish, stays: @grip == :new_pin or not is_tap)
}

// Draws a bead toward the hand. Its neighbors come too, so that the ribbon isn't kinked.
fn Hand.haul(self, edit flourish: Flourish, held: Size) {
  gap = @at - flourish.beads[held].at
  flourish.each_bead((at, edit bead) => {
    links_away = (at - held).abs()
    bead.slack = max(bead.slack, min(1.5 - F64(links_away) / 12.0, 1.0))
    if links_away <= 2 {
      bead.pull += (gap * 0.008 - bead.velocity * 0.08).limited_to(2.0)
    }
  })
}

// Whatever the finger passes over is set free from the letter, and wants to grow. Once the line is
// full grown, it's only ruffled.
fn Hand.stroke(self, edit flourish: Flourish) {
  can_grow = not flourish.line.is_full_grown()
  flourish.each_bead((_, edit bead) => {
    if @distance_from_sweep(bead.at) > finger_reach { return }
    if can_grow {
      bead.home = none
      bead.vigor = 1.0
      bead.pull += (@velocity * 0.004).limited_to(0.05)
    } else {
      bead.pull += (@velocity * 0.06).limited_to(0.8)
    }
  })
}

// The comb carries the curls along with it, and takes some of the curl out of them.
fn Hand.comb(self, edit flourish: Flourish) {
  flourish.each_bead((_, edit bead) => {
    bite = min(2.0 * (1.0 - @distance_from_sweep(bead.at) / comb_reach), 1.0)
    if bite <= 0.0 { return }
    bead.slack = max(bead.slack, bite)
    bead.pull += ((@velocity - bead.velocity) * 0.06).limited_to(0.6) * bite
    if bead.home is none {
      bead.curl *= 1.0 - 0.004 * bite * min(@velocity.length(), 10.0)
    }
  })
}

// A quick hand goes a long way in one tick, and touches all that it passes.
fn Hand.distance_from_sweep(self, spot: Vector) -> F64 { spot.distance_to_segment(@before, @at) }

// From 0 to 1, how hard a flick it would be to let go now. Even a tap counts for something.
pub fn Hand.flick_strength(self) -> F64 { min(0.55 + @velocity.length() / 30.0, 1.0) }
