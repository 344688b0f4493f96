// The ribbon as a string of beads, one for each point of the line. Springs along it resist
// stretching and bending. Time is counted in steps, and every bead has a mass of one.
import ./line { link_length }
import ./vector { Vector }

pub const steps_per_tick = 8

const stretch_stiffness = 0.3
const bend_stiffness = 330.0
const home_stiffness = 0.003

// The paper slows the whole ribbon a little, and the ink calms a shiver between neighbors.
const drag = 0.006
const viscosity = 0.08

// In one tick a bead goes less far than the gap that's kept between strands.
const top_speed = 9.0

pub type Pin = absent | pressed | dragged | pushed_in

pub data Bead {
  at: Vector,
  velocity: Vector = Vector {},
  force: Vector = Vector {},
  pull: Vector = Vector {},  // What a hand does to it, for the whole of this tick.
  rest: F64 = link_length,  // The length that the link to the next bead would like to have.
  curl: F64 = 0.0,  // How much the ribbon would like to turn here.
  home: Vector? = none,  // Where the pen put it. It springs back there until growth sets it free.
  vigor: F64 = 0.0,  // From 0 to 1, how eager it is to grow.
  slack: F64 = 0.0,  // From 0 to 1, how much a hand has loosened it from its home for now.
  is_fixed: Bool = false,  // It's the start of the stroke, or part of a knot.
  pin: Pin = :absent,
}

pub fn Bead.is_stuck(self) -> Bool { @is_fixed or @pin is :pressed | :pushed_in }

// Beads that are at rest in the shape of a stroke.
pub fn beads_along(spots: [Vector]) -> List<Bead> {
  var beads = spots.map(at => Bead { at, home: at })
  for i in 0..spots.size - 1 {
    ahead = spots[i + 1] - spots[i]
    beads[i].rest = ahead.length()
    if i > 0 {
      beads[i].curl = turn_between((spots[i] - spots[i - 1]).unit(), ahead.unit())
    }
  }

  beads[0].is_fixed = true
  beads
}

// This is close to the angle between two directions, and is much quicker to work out.
fn turn_between(before: Vector, after: Vector) -> F64 {
  before.cross(after) * (2.0 / max(1.0 + before.dot(after), 0.02)).sqrt()
}

pub fn add_spring_forces(edit beads: [Bead]) {
  var before = Vector {}, length_before = 0.0
  for i in 0..beads.size - 1 {
    span = beads[i + 1].at - beads[i].at
    length = max(span.length(), 1.0)
    along = span / length
    tension = along * ((length - beads[i].rest) * stretch_stiffness)
      + (beads[i + 1].velocity - beads[i].velocity) * viscosity
    beads[i].force += tension
    beads[i + 1].force -= tension

    if i > 0 {
      // A very short link would be a very stiff lever, and would shake itself apart.
      torque = (turn_between(before, along) - beads[i].curl).clamp(-1.0, 1.0) * bend_stiffness
      behind = before.turned() * (torque / max(length_before, 60.0))
      ahead = along.turned() * (torque / max(length, 60.0))
      beads[i - 1].force -= behind
      beads[i].force += behind + ahead
      beads[i + 1].force -= ahead
    }

    before = along
    length_before = length
  }
}

// Moves each bead by one step, and clears its force for the next.
pub fn advance(edit beads: [Bead]) {
  for edit bead in beads {
    if bead.is_stuck() {
      bead.velocity = Vector {}
    } else {
      if bead.home is some(home) {
        bead.force += (home - bead.at) * (home_stiffness * (1.0 - bead.slack))
      }

      bead.velocity = (bead.velocity * (1.0 - drag) + bead.force + bead.pull).limited_to(top_speed)
      bead.at += bead.velocity
    }

    bead.force = Vector {}
  }
}
