// The pen, once a line is alive. Its ink is dry at once, since the line may get there at any tick.
// It skips over the line, which may never gain a crossing.
import ./dry_ink
import ./flourish { Flourish }
import ./geometry { Link, links_of }
import ./line { link_length }
import ./sketch { Sketch, pen_capacity }
import ./vector { Vector }

// The nib is never put down closer to the line than this, which is half a millimeter.
const clearance = 20.0

// One of these gets it clear of a strand that runs in any direction.
const nudges = [
  Vector {},
  Vector { x: 30.0 },
  Vector { x: -30.0 },
  Vector { y: 30.0 },
  Vector { y: -30.0 },
]

// As in a sketch, the nib trails the hand by up to a link.
pub type Nib { at: Vector, is_down: Bool = false }

// A stroke has a link for each of its points, since it begins with a dot.
pub fn is_dry(initial: Sketch, flourish: Flourish) -> Bool {
  initial.ink_used() + flourish.later_ink().size >= pen_capacity
}

// All that the pen may do. It leaves the line as it lies, and any ink that it adds is within the
// 1.6 m and touches no part of the line.
pub spec fn has_only_written(before: Flourish, after: Flourish, initial: Sketch) -> Bool {
  after.line.follows_from(before.line)
    and after.line.points == before.line.points
    and identical(after.line.margin, before.line.margin)
    and identical(after.beads, before.beads)
    and after.initial_ink == before.initial_ink
    and every at in before.line.dry_ink.size..after.line.dry_ink.size {
      initial.ink_used() + at - after.initial_ink < pen_capacity
        and every link in links_of(after.line.points) { not link.meets(after.line.dry_ink[at]) }
    }
}

// Begins a stroke. This is none if there's no paper there, or no ink.
pub fn put_down(at: Vector, initial: Sketch, edit flourish: Flourish) -> Nib? {
  claim has_only_written(old flourish, flourish, initial)

  if not initial.sheet.has(at) or is_dry(initial, flourish) { return none }
  var nib = Nib { at: initial.sheet.nearest_writable(at) }
  for spot in nudges.map(nudge => initial.sheet.nearest_writable(nib.at + nudge)) {
    nib.step_to(spot, edit flourish)
    if nib.is_down { break }
  }

  nib
}

pub fn Nib.draw_to(edit self, hand: Vector, initial: Sketch, edit flourish: Flourish) {
  claim has_only_written(old flourish, flourish, initial)

  target = initial.sheet.nearest_writable(hand)
  while not is_dry(initial, flourish) and @at.distance(target) >= link_length {
    @step_to(@at + (target - @at).unit() * link_length, edit flourish)
  }
}

// Goes on with the stroke, or else begins it again on the far side of the line.
fn Nib.step_to(edit self, spot: Vector, edit flourish: Flourish) {
  (from, to) = (@at.rounded(), spot.rounded())
  @at = spot
  @is_down = is_clear(spot, flourish)
    and ((@is_down and flourish.write(Link { from, to })) or flourish.write(dry_ink.dot(to)))
}

fn is_clear(spot: Vector, flourish: Flourish) -> Bool {
  links_of(flourish.line.points)
    .all(link => spot.distance_to_segment(Vector.of(link.from), Vector.of(link.to)) >= clearance)
}
