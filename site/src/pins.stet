// A pin holds one bead still, even under a hand, until that hand drags it.
import ./flourish { Flourish }
import ./springs { Bead }
import ./vector { Vector }

// Takes hold of the nearest pin that's within reach, and returns false if there's none.
pub fn grasp(edit flourish: Flourish, at: Vector, reach: F64) -> Bool {
  pick_up(edit flourish, at, reach, bead => bead.pin == :pushed_in)
}

// Sets a new pin on the nearest part of the line, and returns false if that's out of reach.
pub fn set_new(edit flourish: Flourish, at: Vector, reach: F64) -> Bool {
  pick_up(edit flourish, at, reach, bead => bead.pin == :absent)
}

fn pick_up(edit flourish: Flourish, at: Vector, reach: F64, suits: fn(Bead) -> Bool) -> Bool {
  var nearest: Size? = none, least = reach
  for number, bead in flourish.beads {
    if suits(bead) and bead.at.distance(at) <= least {
      nearest = number
      least = bead.at.distance(at)
    }
  }

  flourish.each_bead((number, edit bead) => if nearest == number { bead.pin = :pressed })
  nearest is not none
}

// Lets the pin that's in hand move, and returns its bead.
pub fn loosen(edit flourish: Flourish) -> Size? {
  flourish.each_bead((_, edit bead) => if bead.pin == :pressed { bead.pin = :dragged })
  flourish.beads.find_where(bead => bead.pin == :dragged)
}

pub fn put_down(edit flourish: Flourish, stays: Bool) {
  flourish.each_bead((_, edit bead) => {
    if bead.pin is :pressed | :dragged {
      bead.pin = if stays { :pushed_in } else { :absent }
    }
  })
}
