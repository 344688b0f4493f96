// The rules for a move agree with the rules for a line as it lies, and only knots are excused.
part of line

proof fn a_lawful_move_ends_lawfully(
  before: [Point],
  after: [Point],
  knots: Set<Link>,
  dry_ink: [Link],
  panels: [Link],
) {
  require before.size == after.size
  claim if is_lawful_move(sweeps_of(before, after), knots, dry_ink, panels) {
    is_lawful(links_of(after), knots, dry_ink, panels)
  }
}

proof fn a_lawful_line_may_stay(
  points: [Point],
  knots: Set<Link>,
  dry_ink: [Link],
  panels: [Link],
) {
  claim if is_lawful(links_of(points), knots, dry_ink, panels) {
    is_lawful_move(sweeps_of(points, points), knots, dry_ink, panels)
  }
}

proof fn only_knots_touch(
  points: [Point],
  at: Int,
  knots: Set<Link>,
  dry_ink: [Link],
  panels: [Link],
) {
  require 0 <= at < points.size - 1
  require is_lawful(links_of(points), knots, dry_ink, panels), not knots.has(link_at(points, at))
  claim lies_alone(links_of(points), at, dry_ink)

  prove links_of(points)[at] == link_at(points, at)
}
