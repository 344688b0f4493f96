// Finds where a line meets itself or other ink. It's asked at every frame about thousands of links,
// so it passes over whole runs of them whose bounds are apart.
import ./geometry { Bounds, Link }

const run_size = 16

// Wherever two links meet, other than neighbors at their shared end, both are knots.
pub spec fn crosses_itself_only_at(links: [Link], knots: Set<Link>) -> Bool {
  is_clear(links, knots, 0, links.size, 0, links.size)
}

// The same, for each link in `from..to` against the earlier ones in `low..high`.
pub spec fn is_clear(
  links: [Link],
  knots: Set<Link>,
  low: Int,
  high: Int,
  from: Int,
  to: Int,
) -> Bool {
  require 0 <= low, 0 <= from, to <= links.size

  every later in from..to {
    every earlier in low..min(high, later - 1) {
      if links[earlier].meets(links[later]) {
        knots.has(links[earlier]) and knots.has(links[later])
      }
    }
  }
}

// Wherever a link folds back over the one before it, both are knots.
pub spec fn folds_only_at(links: [Link], knots: Set<Link>) -> Bool {
  every at in 1..links.size {
    if links[at - 1].folds_onto(links[at]) { knots.has(links[at - 1]) and knots.has(links[at]) }
  }
}

// Any link that meets one of the walls is a knot.
pub spec fn crosses_walls_only_at(links: [Link], walls: [Link], knots: Set<Link>) -> Bool {
  every wall in walls { is_clear_of(links, wall, knots, 0, links.size) }
}

pub spec fn is_clear_of(links: [Link], wall: Link, knots: Set<Link>, from: Int, to: Int) -> Bool {
  require 0 <= from, to <= links.size

  every at in from..to {
    if links[at].meets(wall) { knots.has(links[at]) }
  }
}

// A line's links, with the bounds of each run of them.
pub type Survey { pub readonly links: List<Link>, runs: List<Bounds> }
  claim @runs.size == (@links.size + run_size - 1) / run_size
  claim every at, link in @links { @runs[at / run_size].covers(link.bounds()) }

pub fn Survey.new(take links: List<Link>) -> Survey {
  claim result.links == old links

  var runs = List<Bounds>()
  for at, link in links {
    if at % run_size == 0 {
      runs.push(link.bounds())
    } else {
      runs[at / run_size] = runs[at / run_size].joined(link.bounds())
    }
  }

  Survey { links, runs }
}

// Where a run begins, which is also where the one before it ends.
fn Survey.start(self, run: Size) -> Size { min(run * run_size, @links.size) }

// The positions of the links that meet the line itself, other than at its knots.
pub fn Survey.self_crossings(self, knots: Set<Link>) -> List<Int> {
  claim result.is_empty() == crosses_itself_only_at(@links, knots)

  var found = List<Int>()
  for run in 0..@runs.size {
    invariant found.is_empty() == is_clear(@links, knots, 0, @links.size, 0, @start(run))

    found.append(@crossings_in(run, knots))
  }

  found
}

fn Survey.crossings_in(self, run: Size, knots: Set<Link>) -> List<Int> {
  require run < @runs.size
  claim result.is_empty() == is_clear(@links, knots, 0, @links.size, @start(run), @start(run + 1))

  var found = List<Int>()
  for other in 0..run + 1 {
    invariant found.is_empty()
      == is_clear(@links, knots, 0, @start(other), @start(run), @start(run + 1))

    if @runs[other].overlaps(@runs[run]) { found.append(@crossings_between(other, run, knots)) }
  }

  found
}

fn Survey.crossings_between(self, other: Size, run: Size, knots: Set<Link>) -> List<Int> {
  require other <= run < @runs.size
  spec low = @start(other)
  spec high = @start(other + 1)
  claim result.is_empty() == is_clear(@links, knots, low, high, @start(run), @start(run + 1))

  var found = List<Int>()
  for later in @start(run)..@start(run + 1) {
    invariant found.is_empty() == is_clear(@links, knots, low, high, @start(run), later)

    link = @links[later]
    if not @runs[other].overlaps(link.bounds()) { continue }
    for earlier in @start(other)..min(@start(other + 1), later - 1) {
      invariant found.is_empty()
        == (is_clear(@links, knots, low, high, @start(run), later)
          and is_clear(@links, knots, low, earlier, later, later + 1))

      if @links[earlier].meets(link) and not (knots.has(@links[earlier]) and knots.has(link)) {
        found.extend([earlier, later])
      }
    }
  }

  found
}

// The positions of the links that lie folded over a neighbor, other than at the line's knots.
pub fn Survey.folds(self, knots: Set<Link>) -> List<Int> {
  claim result.is_empty() == folds_only_at(@links, knots)

  var found = List<Int>()
  for at in 1..@links.size {
    (link, next) = (@links[at - 1], @links[at])
    if link.folds_onto(next) and not (knots.has(link) and knots.has(next)) {
      found.extend([at - 1, at])
    }
  }

  found
}

// The positions of the links that meet a wall and aren't knots.
pub fn Survey.wall_crossings(self, walls: [Link], knots: Set<Link>) -> List<Int> {
  claim result.is_empty() == crosses_walls_only_at(@links, walls, knots)

  var found = List<Int>()
  for wall in walls { found.append(@crossings_of(wall, knots)) }

  found
}

fn Survey.crossings_of(self, wall: Link, knots: Set<Link>) -> List<Int> {
  claim result.is_empty() == is_clear_of(@links, wall, knots, 0, @links.size)

  wall_bounds = wall.bounds()
  var found = List<Int>()
  for run, bounds in @runs {
    invariant found.is_empty() == is_clear_of(@links, wall, knots, 0, @start(run))

    if not bounds.overlaps(wall_bounds) { continue }
    for at in @start(run)..@start(run + 1) {
      if @links[at].meets(wall) and not knots.has(@links[at]) { found.push(at) }
    }
  }

  found
}
