// A pin holds one bead still. It's in the hand between being picked up and being put down.
import ./flourish { Flourish }
import ./springs { Bead }
import ./vector { Vector }

// Pulls out the nearest pin that's within reach, and returns false if there's none.
pub fn pull_out(edit flourish: Flourish, at: Vector, reach: F64) -> Bool {
  pick_up(edit flourish, at, reach, bead => bead.pin == :pushed_in)
}

// Sets a new pin on the nearest part of the line, and returns false if that's out of reach.
pub fn set_new(edit flourish: Flourish, at: Vector, reach: F64) -> Bool {
  pick_up(edit flourish, at, reach, bead => bead.pin == :absent)
}

fn pick_up(edit flourish: Flourish, at: Vector, reach: F64, suits: fn(Bead) -> Bool) -> Bool {
  var nearest: Size? = none, least = reach
  for number, bead in flourish.beads {
    if suits(bead) and bead.at.distance(at) <= least {
      nearest = number
      least = bead.at.distance(at)
    }
  }

  flourish.each_bead((number, edit bead) => if nearest == number { bead.pin = :in_hand })
  nearest is not none
}

pub fn in_hand(flourish: Flourish) -> Size? {
  flourish.beads.find_where(bead => bead.pin == :in_hand)
}

pub fn put_down(edit flourish: Flourish, stays: Bool) {
  flourish.each_bead((_, edit bead) => {
    if bead.pin == :in_hand {
      bead.pin = if stays { :pushed_in } else { :absent }
    }
  })
}
