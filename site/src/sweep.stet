// A link on its way from one place to another. Each end goes straight there at a steady pace, and
// all links set off and arrive together.
//
// The tests here err on the safe side. They clear a move only if they find a direction that shows
// it to be safe both before and after, since it's then safe at every moment between.
import ./geometry { Bounds, Link, Point, farthest, link_at }

part proofs/sweep

pub data Sweep { before: Link, after: Link }

pub fn Sweep.still(link: Link) -> Sweep { Sweep { before: link, after: link } }

pub fn Sweep.is_still(self) -> Bool { @before == @after }

pub fn Sweep.bounds(self) -> Bounds { @before.bounds().joined(@after.bounds()) }

// How each link of a line moves, when its points go from one set of places to another.
pub fn sweeps_of(before: [Point], after: [Point]) -> List<Sweep> {
  require before.size == after.size
  claim result.size == max(before.size - 1, 0)
  claim every at in 0..result.size {
    result[at] == Sweep { before: link_at(before, at), after: link_at(after, at) }
  }

  List.filled_by(max(before.size - 1, 0), at => Sweep {
    before: link_at(before, at),
    after: link_at(after, at),
  })
}

type Offset = Int where -4 * farthest <= it <= 4 * farthest

data Direction { x: Offset, y: Offset }

const rightward = Direction { x: 1, y: 0 }
const downward = Direction { x: 0, y: 1 }

fn Direction.square_to(link: Link) -> Direction {
  Direction { x: Int(link.from.y) - link.to.y, y: Int(link.to.x) - link.from.x }
}

// How far a point lies in this direction.
fn Direction.depth(self, point: Point) -> Int { Int(@x) * point.x + Int(@y) * point.y }

// Whether all of the second link lies further this way than any of the first.
fn Direction.orders(self, first: Link, second: Link) -> Bool {
  max(@depth(first.from), @depth(first.to)) < min(@depth(second.from), @depth(second.to))
}

// Whether the same one of two links is further this way, both before the move and after it.
fn Direction.parts(self, a: Sweep, b: Sweep) -> Bool {
  (@orders(a.before, b.before) and @orders(a.after, b.after))
    or (@orders(b.before, a.before) and @orders(b.after, a.after))
}

// This is false only if the two links are apart for the whole of the move.
pub fn Sweep.may_meet(self, other: Sweep) -> Bool {
  claim if result { @bounds().overlaps(other.bounds()) }
  claim if @before.meets(other.before) or @after.meets(other.after) { result }
  claim if @is_still() and other.is_still() { result == @before.meets(other.before) }

  if rightward.parts(self, other) or downward.parts(self, other) { return false }
  if @before.meets(other.before) or @after.meets(other.after) { return true }
  not (Direction.square_to(@before).parts(self, other)
    or Direction.square_to(other.before).parts(self, other)
    or Direction.square_to(@after).parts(self, other)
    or Direction.square_to(other.after).parts(self, other))
}

// How far a link goes in this direction.
fn Direction.gain(self, link: Link) -> Int { @depth(link.to) - @depth(link.from) }

// Whether two links both go this way or both go against it, before the move and after it.
fn Direction.guides(self, a: Sweep, b: Sweep) -> Bool {
  (@gain(a.before) > 0 and @gain(a.after) > 0 and @gain(b.before) > 0 and @gain(b.after) > 0)
    or (@gain(a.before) < 0 and @gain(a.after) < 0 and @gain(b.before) < 0 and @gain(b.after) < 0)
}

fn Direction.along(link: Link) -> Direction {
  Direction { x: Int(link.to.x) - link.from.x, y: Int(link.to.y) - link.from.y }
}

// Two links go equally far in this direction, however sharp the turn from one to the next.
fn Direction.across_turn(link: Link, next: Link) -> Direction {
  Direction {
    x: (Int(link.to.y) - link.from.y) - (Int(next.to.y) - next.from.y),
    y: (Int(next.to.x) - next.from.x) - (Int(link.to.x) - link.from.x),
  }
}

// This is false only if the next link never folds back over this one, for the whole of the move.
pub fn Sweep.may_fold_onto(self, next: Sweep) -> Bool {
  claim if @before.folds_onto(next.before) or @after.folds_onto(next.after) { result }
  claim if @is_still() and next.is_still() { result == @before.folds_onto(next.before) }

  if @before.folds_onto(next.before) or @after.folds_onto(next.after) { return true }
  proof an_unfolded_joint_has_a_guide(@before, next.before)
  not (Direction.along(@before).guides(self, next)
    or Direction.across_turn(@before, next.before).guides(self, next)
    or Direction.across_turn(@after, next.after).guides(self, next))
}

// The rest ties those two tests to what the words mean. A moment of the move, and a spot on a link,
// are each some share of the way from one end to the other.
pub spec data Share { done: Int, whole: Int }

pub spec fn Share.is_proper(self) -> Bool { @whole > 0 and 0 <= @done <= @whole }

// The number that's this far from one to the other, multiplied by `whole` to keep it exact.
pub spec fn Share.between(self, from: Int, to: Int) -> Int { from * (@whole - @done) + to * @done }

pub spec fn Sweep.x_at(self, moment: Share, spot: Share) -> Int {
  moment.between(
    spot.between(@before.from.x, @before.to.x),
    spot.between(@after.from.x, @after.to.x),
  )
}

pub spec fn Sweep.y_at(self, moment: Share, spot: Share) -> Int {
  moment.between(
    spot.between(@before.from.y, @before.to.y),
    spot.between(@after.from.y, @after.to.y),
  )
}

// Whether, at some moment, a spot on one link is in the same place as a spot on another.
pub spec fn coincide(a: Sweep, on_a: Share, b: Sweep, on_b: Share, moment: Share) -> Bool {
  on_a.is_proper()
    and on_b.is_proper()
    and moment.is_proper()
    and on_a.whole == on_b.whole
    and a.x_at(moment, on_a) == b.x_at(moment, on_b)
    and a.y_at(moment, on_a) == b.y_at(moment, on_b)
}

pub proof fn no_meeting_is_missed(a: Sweep, on_a: Share, b: Sweep, on_b: Share, moment: Share) {
  require coincide(a, on_a, b, on_b, moment)
  claim a.may_meet(b)

  nothing_parts(rightward, a, on_a, b, on_b, moment)
  nothing_parts(downward, a, on_a, b, on_b, moment)
  nothing_parts(Direction.square_to(a.before), a, on_a, b, on_b, moment)
  nothing_parts(Direction.square_to(b.before), a, on_a, b, on_b, moment)
  nothing_parts(Direction.square_to(a.after), a, on_a, b, on_b, moment)
  nothing_parts(Direction.square_to(b.after), a, on_a, b, on_b, moment)
}

// Unless they may fold, all that two neighbors ever share is the joint between them.
pub proof fn no_fold_is_missed(a: Sweep, on_a: Share, next: Sweep, on_next: Share, moment: Share) {
  require a.before.to == next.before.from, a.after.to == next.after.from
  require coincide(a, on_a, next, on_next, moment)
  claim a.may_fold_onto(next) or (on_a.done == on_a.whole and on_next.done == 0)

  guided_links_share_only_their_joint(Direction.along(a.before), a, on_a, next, on_next, moment)
  guided_links_share_only_their_joint(
    Direction.across_turn(a.before, next.before),
    a,
    on_a,
    next,
    on_next,
    moment,
  )
  guided_links_share_only_their_joint(
    Direction.across_turn(a.after, next.after),
    a,
    on_a,
    next,
    on_next,
    moment,
  )
}
