// The pen. Until a line is alive, it writes the initial. After that its ink is dry at once, since
// the line may get there at any tick, and it skips over the line, which may never gain a crossing.
import ./dry_ink
import ./flourish { Flourish }
import ./geometry { Link, links_of }
import ./line { link_length }
import ./sketch { Sketch }
import ./vector { Vector }

// The pen holds enough for this many points, which is 1.6 m of writing.
const capacity = 800

// The nib is never put down closer to the line than this, which is half a millimeter.
const clearance = 20.0

// One of these gets it clear of a strand that runs in any direction.
const nudges = [
  Vector {},
  Vector { x: 30.0 },
  Vector { x: -30.0 },
  Vector { y: 30.0 },
  Vector { y: -30.0 },
]

// The nib trails the hand by up to a link, which steadies a shaky hand.
pub type Nib { at: Vector, is_down: Bool = false }

// The initial and all later writing share the ink. A dry stroke has a link for each of its points.
pub fn is_empty(initial: Sketch, flourish: Flourish?) -> Bool {
  initial.ink_used() + (flourish?.later_ink().size else 0) >= capacity
}

// All that the pen may do once a line is alive. It leaves the line as it lies, and any ink that it
// adds is within the 1.6 m and touches no part of the line.
pub spec fn has_only_written(before: Flourish, after: Flourish, initial: Sketch) -> Bool {
  after.line.follows_from(before.line)
    and after.line.points == before.line.points
    and identical(after.line.margin, before.line.margin)
    and identical(after.beads, before.beads)
    and after.initial_ink == before.initial_ink
    and every at in before.line.dry_ink.size..after.line.dry_ink.size {
      initial.ink_used() + at - after.initial_ink < capacity
        and every link in links_of(after.line.points) { not link.meets(after.line.dry_ink[at]) }
    }
}

// Begins a stroke. This is none if there's no paper there, or no ink.
pub fn put_down(at: Vector, edit initial: Sketch, edit flourish: Flourish?) -> Nib? {
  claim if old flourish is some(before) {
    flourish is some(after)
      and has_only_written(before, after, initial)
      and identical(initial, old initial)
  }

  if not initial.sheet.has(at) or is_empty(initial, flourish) { return none }
  var nib = Nib { at: initial.sheet.nearest_writable(at) }
  for spot in nudges.map(nudge => initial.sheet.nearest_writable(nib.at + nudge)) {
    nib.step_to(spot, edit initial, edit flourish)
    if nib.is_down { break }
  }

  nib
}

pub fn Nib.draw_to(edit self, hand: Vector, edit initial: Sketch, edit flourish: Flourish?) {
  claim if old flourish is some(before) {
    flourish is some(after)
      and has_only_written(before, after, initial)
      and identical(initial, old initial)
  }

  target = initial.sheet.nearest_writable(hand)
  while not is_empty(initial, flourish) and @at.distance(target) >= link_length {
    @step_to(@at + (target - @at).unit() * link_length, edit initial, edit flourish)
  }
}

// Writes a whole stroke of the initial. Returns false if there's no paper at its start, or no ink.
pub fn write_stroke(path: [Vector], edit initial: Sketch) -> Bool {
  var no_line: Flourish? = none
  var nib = put_down(path[0], edit initial, edit no_line) else return false
  for spot in path { nib.draw_to(spot, edit initial, edit no_line) }
  initial.end_stroke()
  true
}

fn Nib.step_to(edit self, spot: Vector, edit initial: Sketch, edit flourish: Flourish?) {
  // A step that skips writes nothing.
  claim @is_down or (identical(flourish, old flourish) and identical(initial, old initial))

  link = Link { from: @at.rounded(), to: spot.rounded() }
  @at = spot
  if edit flourish is some(living) {
    // It goes on with the stroke, or else begins it again on the far side of the line.
    @is_down = is_clear(spot, living)
      and ((@is_down and living.write(link)) or living.write(dry_ink.dot(link.to)))
  } else {
    if @is_down { initial.continue_stroke(spot) } else { initial.begin_stroke(spot) }
    @is_down = true
  }
}

fn is_clear(spot: Vector, flourish: Flourish) -> Bool {
  links_of(flourish.line.points)
    .all(link => spot.distance_to_segment(Vector.of(link.from), Vector.of(link.to)) >= clearance)
}
