// What a hand does to the flourish at each tick.
import ./flourish { Flourish }
import ./springs { steps_per_tick }
import ./vector { Vector }

pub type Grip = pen | tail

pub type Hand {
  pub readonly grip: Grip,
  pub readonly at: Vector,
  pub readonly velocity: Vector = Vector {},  // Its recent average, in units for each step.
  before: Vector,                             // Where it was at the last tick.
}

pub fn Hand.new(grip: Grip, at: Vector) -> Hand { Hand { grip, at, before: at } }

pub fn Hand.move_to(edit self, spot: Vector) { @at = spot }

pub fn Hand.touch(edit self, edit flourish: Flourish) {
  @velocity = @velocity.toward((@at - @before) / steps_per_tick, 0.4)
  match @grip {
    :pen => {}
    :tail => @haul(edit flourish, flourish.beads.size - 1)
  }

  @before = @at
}

// Draws a bead toward the hand. Its neighbors come too, so that the ribbon isn't kinked.
fn Hand.haul(self, edit flourish: Flourish, held: Size) {
  gap = @at - flourish.beads[held].at
  flourish.each_bead((at, edit bead) => {
    if (at - held).abs() <= 2 {
      bead.pull += (gap * 0.008 - bead.velocity * 0.08).limited_to(2.0)
    }
  })
}

// From 0 to 1, how hard a flick it would be to let go now. Even a tap counts for something.
pub fn Hand.flick_strength(self) -> F64 { min(0.55 + @velocity.length() / 30.0, 1.0) }
