// The line of ink that's drawn, and the rules that it keeps. The springs only make proposals. This
// is the one place where the line changes, and it refuses whatever would break a rule.
import ./crossings { Survey, keeps_off_itself, keeps_off_walls, keeps_unfolded }
import ./geometry { Link, Point, link_at, links_of }
import ./margin { Load, Margin }
import ./sweep { Share, Sweep, coincide, sweeps_of }

part proofs/line

// A link is 2 mm long at rest, and can stretch to three times that.
pub const link_length = 80
pub const longest_link = 240

// To grow, a spot needs this much space from the rest of the line, and from dry ink or the margin.
pub const elbow_room = 165
pub const wall_room = 80

const most_retreats = 6

pub type Line {
  pub readonly points: List<Point>,  // From where the pen came down to the tail.
  pub readonly knots: Set<Link>,     // The links that the pen wrote across other ink.
  pub readonly dry_ink: List<Link>,  // The other strokes, from before it came alive or since.
  pub readonly margin: Margin,
  pub readonly most_points: Size,
}
  claim 2 <= @points.size <= @most_points
  claim is_lawful(links_of(@points), @knots, @dry_ink, @margin.panels)
  claim @margin.bounds.has(@points[0])
  claim every method { @follows_from(old self) }

// What lasts through any change to a line. The root stays where the pen came down, no point is
// lost, nothing becomes a knot, which would excuse a new crossing, and dry ink stays where it is.
pub spec fn Line.follows_from(self, earlier: Line) -> Bool {
  @points[0] == earlier.points[0]
    and @points.size >= earlier.points.size
    and identical(@knots, earlier.knots)
    and @dry_ink.size >= earlier.dry_ink.size
    and @dry_ink[..earlier.dry_ink.size] == earlier.dry_ink
    and @most_points == earlier.most_points
    and @margin.strength == earlier.margin.strength
    and @margin.bounds == earlier.margin.bounds
}

// The rules for a line as it lies.
pub spec fn is_lawful(links: [Link], knots: Set<Link>, dry_ink: [Link], panels: [Link]) -> Bool {
  (every link in links { is_short(link) })
    and crosses_itself_only_at(links, knots)
    and folds_only_at(links, knots)
    and crosses_walls_only_at(links, dry_ink, knots)
    and crosses_walls_only_at(links, panels, Set())
}

pub fn is_short(link: Link) -> Bool {
  link.from.squared_distance(link.to) <= longest_link * longest_link
}

// Wherever two links meet, other than neighbors, both are knots.
pub spec fn crosses_itself_only_at(links: [Link], knots: Set<Link>) -> Bool {
  every later in 0..links.size {
    every earlier in 0..later - 1 {
      if links[earlier].meets(links[later]) {
        knots.has(links[earlier]) and knots.has(links[later])
      }
    }
  }
}

// Wherever a link folds back over the one before it, both are knots.
pub spec fn folds_only_at(links: [Link], knots: Set<Link>) -> Bool {
  every at in 1..links.size {
    if links[at - 1].folds_onto(links[at]) { knots.has(links[at - 1]) and knots.has(links[at]) }
  }
}

// Any link that meets one of the walls is a knot.
pub spec fn crosses_walls_only_at(links: [Link], walls: [Link], knots: Set<Link>) -> Bool {
  every wall in walls {
    every link in links {
      if link.meets(wall) { knots.has(link) }
    }
  }
}

// The same rules, for every moment of a move.
pub spec fn is_lawful_move(
  sweeps: [Sweep],
  knots: Set<Link>,
  dry_ink: [Link],
  panels: [Link],
) -> Bool {
  (every sweep in sweeps { is_short(sweep.after) })
    and keeps_off_itself(sweeps, knots)
    and keeps_unfolded(sweeps, knots)
    and keeps_off_walls(sweeps, dry_ink, knots)
    and keeps_off_walls(sweeps, panels, Set())
}

// The positions of the links that break a rule on the way from one place to another.
fn faults(
  before: [Point],
  after: [Point],
  knots: Set<Link>,
  dry_ink: [Link],
  panels: [Link],
) -> List<Size> {
  require before.size == after.size
  claim result.is_empty() == is_lawful_move(sweeps_of(before, after), knots, dry_ink, panels)

  survey = Survey(sweeps_of(before, after))
  overstretched(survey.sweeps)
    + survey.self_crossings(knots)
    + survey.folds(knots)
    + survey.wall_crossings(dry_ink, knots)
    + survey.wall_crossings(panels, Set())
}

fn overstretched(sweeps: [Sweep]) -> List<Size> {
  claim result.is_empty() == every sweep in sweeps { is_short(sweep.after) }

  var found = List<Size>()
  for at, sweep in sweeps {
    if not is_short(sweep.after) { found.push(at) }
  }

  found
}

fn can_lie_at(points: [Point], knots: Set<Link>, dry_ink: [Link], panels: [Link]) -> Bool {
  claim result == is_lawful(links_of(points), knots, dry_ink, panels)

  proof a_lawful_move_ends_lawfully(points, points, knots, dry_ink, panels)
  proof a_lawful_line_may_stay(points, knots, dry_ink, panels)
  faults(points, points, knots, dry_ink, panels).is_empty()
}

// This is none if the stroke is too short or too long, has a gap, or isn't inside the margin.
pub fn Line.of(stroke: [Point], dry_ink: [Link], margin: Margin, most_points: Size) -> Line? {
  claim if result is some(line) {
    identical(line, Line { points: stroke, knots: line.knots, dry_ink, margin, most_points })
  }

  claim if result is some(line) {
    every knot in line.knots { links_of(stroke).has(knot) }
  }

  if not (2 <= stroke.size <= most_points and margin.bounds.has(stroke[0])) { return none }
  survey = Survey(sweeps_of(stroke, stroke))
  crossed = Set.of(
    survey.self_crossings(Set()) + survey.folds(Set()) + survey.wall_crossings(dry_ink, Set())
  )
  var knots = Set<Link>()
  for at, link in links_of(stroke) {
    if crossed.has(at) { knots.add(link) }
  }

  if not can_lie_at(stroke, knots, dry_ink, margin.panels) { return none }
  Line { points: stroke, knots, dry_ink, margin, most_points }
}

pub fn Line.is_full_grown(self) -> Bool { @points.size == @most_points }

// Whether the line can get to these places without breaking a rule on the way.
pub spec fn Line.may_move_to(self, places: [Point]) -> Bool {
  places.size == @points.size
    and places[0] == @points[0]
    and is_lawful_move(sweeps_of(@points, places), @knots, @dry_ink, @margin.panels)
}

// Moves each point to where it's wanted, or else leaves it where it is.
pub fn Line.move_to(edit self, wanted: [Point]) {
  proved require wanted.size == @points.size
  claim identical(self, Line { ..old self, points: @points })
  claim (old self).may_move_to(@points)
  claim every at, point in @points { point == wanted[at] or point == (old @points)[at] }
  claim if (old self).may_move_to(wanted) { @points == wanted }

  proof a_lawful_line_may_stay(@points, @knots, @dry_ink, @margin.panels)
  var next: List<Point> = wanted
  next[0] = @points[0]
  for retreat in 0..most_retreats {
    found = faults(@points, next, @knots, @dry_ink, @margin.panels)
    if found.is_empty() {
      proof a_lawful_move_ends_lawfully(@points, next, @knots, @dry_ink, @margin.panels)
      @points = next
      return
    }

    // Holding a link back may put its neighbors at fault, so each try holds back a longer stretch.
    reach = retreat * retreat
    for fault in found {
      for at in max(fault - reach, 0)..min(fault + reach + 2, next.size) { next[at] = @points[at] }
    }
  }
}

// There's room at a link if its middle is clear, or the spot just to one side of that. The sides
// count because a taut loop has strands pressing on its inside, and may still grow outward.
pub spec fn Line.has_room(self, at: Size) -> Bool {
  require at < @points.size - 1

  link = link_at(@points, at)
  @is_clear(link.middle(), at) or @is_clear(link.beside(1), at) or @is_clear(link.beside(-1), at)
}

// Whether a spot is away from all else, apart from the three points before and after a link.
pub spec fn Line.is_clear(self, spot: Point, at: Size) -> Bool {
  (every other, point in @points {
    at - 2 <= other <= at + 3 or point.squared_distance(spot) >= elbow_room * elbow_room
  })
    and (every wall in @dry_ink { not wall.bounds().is_near(spot, wall_room) })
    and (every panel in @margin.panels { not panel.bounds().is_near(spot, wall_room) })
}

fn Line.is_crowded(self, spot: Point, at: Size) -> Bool {
  claim result == not @is_clear(spot, at)

  for other, point in @points {
    is_close = point.squared_distance(spot) < elbow_room * elbow_room
    if is_close and (other < at - 2 or other > at + 3) { return true }
  }

  @dry_ink.any(wall => wall.bounds().is_near(spot, wall_room))
    or @margin.panels.any(panel => panel.bounds().is_near(spot, wall_room))
}

// The same points in the same order, with one more in the middle of a link.
pub spec fn split(points: [Point], at: Size) -> [Point] {
  require at < points.size - 1

  points[..at + 1] + [link_at(points, at).middle()] + points[at + 1..]
}

// A link's middle is rounded, so splitting it can bend it by a hair, and a dry dot may be in the
// way.
pub fn Line.may_bend(self, at: Size) -> Bool {
  require at < @points.size - 1

  link = link_at(@points, at)
  sliver = Sweep { before: link, after: Link { from: link.middle(), to: link.to } }
  not @dry_ink.any(wall => sliver.may_meet(Sweep.still(wall)))
}

// Whether a link is a knot, or either of its halves would pass for one.
pub fn Line.is_knotted(self, at: Size) -> Bool {
  require at < @points.size - 1

  link = link_at(@points, at)
  @knots.has(link)
    or @knots.has(Link { ..link, to: link.middle() })
    or @knots.has(Link { ..link, from: link.middle() })
}

// Whether a link touches no other ink at all, apart from its joints with its neighbors.
pub spec fn lies_alone(links: [Link], at: Int, dry_ink: [Link]) -> Bool {
  require 0 <= at < links.size

  (every earlier in 0..at - 1 { not links[earlier].meets(links[at]) })
    and (every later in at + 2..links.size { not links[at].meets(links[later]) })
    and (at == 0 or not links[at - 1].folds_onto(links[at]))
    and (at == links.size - 1 or not links[at].folds_onto(links[at + 1]))
    and (every wall in dry_ink { not links[at].meets(wall) })
}

// Lengthens the line by a link, which it does by splitting one in two. Returns false if it can't.
pub fn Line.grow(edit self, at: Size) -> Bool {
  require at < @points.size - 1
  spec longer = split(old @points, at)
  claim identical(self, Line { ..old self, points: @points })
  claim if result { @points == longer } else { @points == old @points }
  claim result
    == (old @points.size < @most_points
      and not (old self).is_knotted(at)
      and (old self).has_room(at)
      and (old self).may_bend(at)
      and is_lawful(links_of(longer), @knots, @dry_ink, @margin.panels))

  // Growth neither unties a crossing nor adds one, even where the pen made one already.
  claim if result { lies_alone(links_of(old @points), at, @dry_ink) }
  claim if result { lies_alone(links_of(@points), at, @dry_ink) }
  claim if result { lies_alone(links_of(@points), at + 1, @dry_ink) }

  if @is_full_grown() or @is_knotted(at) { return false }
  link = link_at(@points, at)
  if [link.middle(), link.beside(1), link.beside(-1)].all(spot => @is_crowded(spot, at)) {
    return false
  }

  if not @may_bend(at) { return false }
  var next = @points
  next.insert(at + 1, link.middle())
  if not can_lie_at(next, @knots, @dry_ink, @margin.panels) { return false }
  proof only_knots_touch(@points, at, @knots, @dry_ink, @margin.panels)
  proof only_knots_touch(next, at, @knots, @dry_ink, @margin.panels)
  proof only_knots_touch(next, at + 1, @knots, @dry_ink, @margin.panels)
  @points = next
  true
}

// Adds a link of dry ink. Returns false if it would touch the line, even at a knot.
pub fn Line.add_dry_ink(edit self, ink: Link) -> Bool {
  claim identical(self, Line { ..old self, dry_ink: @dry_ink })
  claim if result { @dry_ink == old @dry_ink + [ink] } else { @dry_ink == old @dry_ink }
  claim result == every link in links_of(@points) { not link.meets(ink) }

  if links_of(@points).any(link => link.meets(ink)) { return false }
  @dry_ink.push(ink)
  true
}

// Puts a load on each panel of the margin, and returns the one that gave way, if any did.
pub fn Line.press_margin(edit self, loads: [Load]) -> Link? {
  proved require loads.size == @margin.panels.size
  claim identical(self, Line { ..old self, margin: @margin })
  claim (result is none) == (loads.sum() <= @margin.strength * loads.size)
  claim @margin.is_whole == (old @margin.is_whole and result is none)
  claim if result is none { @margin.panels == old @margin.panels }
  claim if result is some(torn) { margin.is_pressed_hardest(torn, old @margin.panels, loads) }
  claim if result is some(torn) {
    @margin.panels == (old @margin.panels).filter(panel => not margin.is_beside(panel, torn))
  }

  @margin.bear(loads)
}

// These are the harms that mustn't happen, in a doodler's words.

// However the line has grown and moved since it was written, any two pieces of it that meet are
// just as the pen left them.
pub proof fn only_the_pen_makes_crossings(stroke: [Point], line: Line, earlier: Size, later: Size) {
  require every knot in line.knots { links_of(stroke).has(knot) }
  require earlier + 1 < later < line.points.size - 1

  spec first = link_at(line.points, earlier)
  spec second = link_at(line.points, later)
  claim if first.meets(second) { links_of(stroke).has(first) and links_of(stroke).has(second) }

  // The line's own claim covers this pair of links.
  prove links_of(line.points)[earlier] == first and links_of(line.points)[later] == second
  prove if first.meets(second) { line.knots.has(first) and line.knots.has(second) }
}

// No ink gets out while the margin is whole.
pub proof fn nothing_spills_before_a_tear(line: Line, at: Size) {
  require line.margin.is_whole, at < line.points.size
  claim line.margin.bounds.has(line.points[at])

  if at == 0 { return }
  nothing_spills_before_a_tear(line, at - 1)
}

// At no moment of a move is a piece of the line in the same place as another, unless that's the
// joint between two neighbors, or both are knots that stay as they are.
pub proof fn no_strand_passes_through_another(
  line: Line,
  places: [Point],
  earlier: Size,
  on_earlier: Share,
  later: Size,
  on_later: Share,
  moment: Share,
) {
  require line.may_move_to(places), earlier < later < places.size - 1

  spec first = sweeps_of(line.points, places)[earlier]
  spec second = sweeps_of(line.points, places)[later]
  spec is_joint =
    later == earlier + 1 and on_earlier.done == on_earlier.whole and on_later.done == 0
  claim if coincide(first, on_earlier, second, on_later, moment) and not is_joint {
    first.after == first.before
      and line.knots.has(first.before)
      and second.after == second.before
      and line.knots.has(second.before)
  }

  if not coincide(first, on_earlier, second, on_later, moment) { return }
  sweep.no_meeting_is_missed(first, on_earlier, second, on_later, moment)
  if later == earlier + 1 {
    sweep.no_fold_is_missed(first, on_earlier, second, on_later, moment)
  }
}

// Nor is it ever on the margin, or on dry ink other than at such a knot.
pub proof fn no_strand_passes_through_a_wall(
  line: Line,
  places: [Point],
  at: Size,
  on_link: Share,
  wall: Link,
  on_wall: Share,
  moment: Share,
) {
  require line.may_move_to(places), at < places.size - 1

  spec link = sweeps_of(line.points, places)[at]
  spec touches = coincide(link, on_link, Sweep.still(wall), on_wall, moment)
  claim if line.margin.panels.has(wall) { not touches }
  claim if line.dry_ink.has(wall) and touches {
    link.after == link.before and line.knots.has(link.before)
  }

  if touches {
    sweep.no_meeting_is_missed(link, on_link, Sweep.still(wall), on_wall, moment)
  }
}

// So a piece of the line that's off some writing stays off it, even if that piece is a knot.
pub proof fn no_move_lands_on_writing(line: Line, places: [Point], at: Size, ink: Link) {
  require line.may_move_to(places), at < places.size - 1, line.dry_ink.has(ink)
  claim if link_at(places, at).meets(ink) { link_at(line.points, at).meets(ink) }
}
