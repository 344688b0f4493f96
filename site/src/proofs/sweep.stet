// The steps that show why a direction which works before and after a move works all through it.
part of sweep

spec fn Direction.depth_on(self, link: Link, spot: Share) -> Int {
  spot.between(@depth(link.from), @depth(link.to))
}

// Spots that are in the same place are equally far in any direction.
proof fn depths_agree(way: Direction, a: Sweep, on_a: Share, b: Sweep, on_b: Share, moment: Share) {
  require coincide(a, on_a, b, on_b, moment)
  claim moment.between(way.depth_on(a.before, on_a), way.depth_on(a.after, on_a))
    == moment.between(way.depth_on(b.before, on_b), way.depth_on(b.after, on_b))

  multiply_both_sides(a.x_at(moment, on_a), b.x_at(moment, on_b), way.x)
  multiply_both_sides(a.y_at(moment, on_a), b.y_at(moment, on_b), way.y)
}

proof fn stays_less(moment: Share, a: Int, later_a: Int, b: Int, later_b: Int) {
  require moment.is_proper()
  claim if a < b and later_a < later_b { moment.between(a, later_a) < moment.between(b, later_b) }
}

proof fn stays_between(spot: Share, from: Int, to: Int) {
  require spot.is_proper()
  claim min(from, to) * spot.whole <= spot.between(from, to) <= max(from, to) * spot.whole
}

proof fn orders_every_spot(way: Direction, a: Link, on_a: Share, b: Link, on_b: Share) {
  require on_a.is_proper(), on_b.is_proper(), on_a.whole == on_b.whole
  claim if way.orders(a, b) { way.depth_on(a, on_a) < way.depth_on(b, on_b) }

  // Each spot is between the ends of its own link.
  stays_between(on_a, way.depth(a.from), way.depth(a.to))
  stays_between(on_b, way.depth(b.from), way.depth(b.to))
}

proof fn nothing_parts(
  way: Direction,
  a: Sweep,
  on_a: Share,
  b: Sweep,
  on_b: Share,
  moment: Share,
) {
  require coincide(a, on_a, b, on_b, moment)
  claim not way.parts(a, b)

  depths_agree(way, a, on_a, b, on_b, moment)
  orders_every_spot(way, a.before, on_a, b.before, on_b)
  orders_every_spot(way, a.after, on_a, b.after, on_b)
  orders_every_spot(way, b.before, on_b, a.before, on_a)
  orders_every_spot(way, b.after, on_b, a.after, on_a)
  spec a_before = way.depth_on(a.before, on_a)
  spec a_after = way.depth_on(a.after, on_a)
  spec b_before = way.depth_on(b.before, on_b)
  spec b_after = way.depth_on(b.after, on_b)
  stays_less(moment, a_before, a_after, b_before, b_after)
  stays_less(moment, b_before, b_after, a_before, a_after)
}

proof fn rises_through_joint(from: Int, joint: Int, to: Int, on_a: Share, on_next: Share) {
  require on_a.is_proper(), on_next.is_proper(), on_a.whole == on_next.whole
  require on_a.done < on_a.whole or on_next.done > 0
  claim if from < joint < to { on_a.between(from, joint) < on_next.between(joint, to) }
  claim if from > joint > to { on_a.between(from, joint) > on_next.between(joint, to) }
}

proof fn guided_links_share_only_their_joint(
  way: Direction,
  a: Sweep,
  on_a: Share,
  b: Sweep,
  on_b: Share,
  moment: Share,
) {
  require a.before.to == b.before.from, a.after.to == b.after.from
  require coincide(a, on_a, b, on_b, moment)
  claim if way.guides(a, b) { on_a.done == on_a.whole and on_b.done == 0 }

  if on_a.done == on_a.whole and on_b.done == 0 { return }
  depths_agree(way, a, on_a, b, on_b, moment)
  rises_through_joint(
    way.depth(a.before.from),
    way.depth(a.before.to),
    way.depth(b.before.to),
    on_a,
    on_b,
  )
  rises_through_joint(
    way.depth(a.after.from),
    way.depth(a.after.to),
    way.depth(b.after.to),
    on_a,
    on_b,
  )
  spec a_before = way.depth_on(a.before, on_a)
  spec a_after = way.depth_on(a.after, on_a)
  spec b_before = way.depth_on(b.before, on_b)
  spec b_after = way.depth_on(b.after, on_b)
  stays_less(moment, a_before, a_after, b_before, b_after)
  stays_less(moment, b_before, b_after, a_before, a_after)
}

proof fn an_unfolded_joint_has_a_guide(link: Link, next: Link) {
  require not link.folds_onto(next)
  claim Direction.along(link).guides(Sweep.still(link), Sweep.still(next))
    or Direction.across_turn(link, next).guides(Sweep.still(link), Sweep.still(next))
}
