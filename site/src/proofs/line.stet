// The rules for a move agree with the rules for a line as it lies.
part of line

proof fn a_lawful_move_ends_lawfully(
  before: [Point],
  after: [Point],
  knots: Set<Link>,
  dry_ink: [Link],
  panels: [Link],
) {
  require before.size == after.size
  claim if is_lawful_move(sweeps_of(before, after), knots, dry_ink, panels) {
    is_lawful(links_of(after), knots, dry_ink, panels)
  }
}

proof fn a_lawful_line_may_stay(
  points: [Point],
  knots: Set<Link>,
  dry_ink: [Link],
  panels: [Link],
) {
  claim if is_lawful(links_of(points), knots, dry_ink, panels) {
    is_lawful_move(sweeps_of(points, points), knots, dry_ink, panels)
  }
}
