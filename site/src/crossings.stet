// Finds where a moving line meets itself or other ink. It's asked at every frame about thousands of
// links, so it passes over whole runs of them whose bounds are apart.
import ./geometry { Bounds, Link }
import ./sweep { Sweep }

const run_size = 16

// A knot is excused from these rules, but only while it stays just where the pen put it.
pub fn is_tied(sweep: Sweep, knots: Set<Link>) -> Bool {
  sweep.is_still() and knots.has(sweep.before)
}

// Wherever two links may meet, other than neighbors, both are tied.
pub spec fn keeps_off_itself(sweeps: [Sweep], knots: Set<Link>) -> Bool {
  is_clear(sweeps, knots, 0, sweeps.size, 0, sweeps.size)
}

// The same, for each link in `from..to` against the earlier ones in `low..high`.
pub spec fn is_clear(
  sweeps: [Sweep],
  knots: Set<Link>,
  low: Int,
  high: Int,
  from: Int,
  to: Int,
) -> Bool {
  require 0 <= low, 0 <= from, to <= sweeps.size

  every later in from..to {
    every earlier in low..min(high, later - 1) {
      if sweeps[earlier].may_meet(sweeps[later]) {
        is_tied(sweeps[earlier], knots) and is_tied(sweeps[later], knots)
      }
    }
  }
}

// Wherever a link may fold back over the one before it, both are tied.
pub spec fn keeps_unfolded(sweeps: [Sweep], knots: Set<Link>) -> Bool {
  every at in 1..sweeps.size {
    if sweeps[at - 1].may_fold_onto(sweeps[at]) {
      is_tied(sweeps[at - 1], knots) and is_tied(sweeps[at], knots)
    }
  }
}

// Any link that may meet one of the walls is tied.
pub spec fn keeps_off_walls(sweeps: [Sweep], walls: [Link], knots: Set<Link>) -> Bool {
  every wall in walls { is_clear_of(sweeps, wall, knots, 0, sweeps.size) }
}

pub spec fn is_clear_of(sweeps: [Sweep], wall: Link, knots: Set<Link>, from: Int, to: Int) -> Bool {
  require 0 <= from, to <= sweeps.size

  every at in from..to {
    if sweeps[at].may_meet(Sweep.still(wall)) { is_tied(sweeps[at], knots) }
  }
}

// A line's moving links, with the bounds of each of them and of each run of them.
pub type Survey { pub readonly sweeps: List<Sweep>, bounds: List<Bounds>, runs: List<Bounds> }
  claim @bounds.size == @sweeps.size
  claim every at, sweep in @sweeps { @bounds[at] == sweep.bounds() }
  claim @runs.size == (@sweeps.size + run_size - 1) / run_size
  claim every at, bounds in @bounds { @runs[at / run_size].covers(bounds) }

pub fn Survey.new(take sweeps: List<Sweep>) -> Survey {
  claim result.sweeps == old sweeps

  bounds = sweeps.map(sweep => sweep.bounds())
  var runs = List<Bounds>()
  for at, swept in bounds {
    if at % run_size == 0 {
      runs.push(swept)
    } else {
      runs[at / run_size] = runs[at / run_size].joined(swept)
    }
  }

  Survey { sweeps, bounds, runs }
}

// Where a run begins, which is also where the one before it ends.
fn Survey.start(self, run: Size) -> Size { min(run * run_size, @sweeps.size) }

// The positions of the links that may meet the line itself, other than at its knots.
pub fn Survey.self_crossings(self, knots: Set<Link>) -> List<Size> {
  claim result.is_empty() == keeps_off_itself(@sweeps, knots)

  var found = List<Size>()
  for run in 0..@runs.size {
    invariant found.is_empty() == is_clear(@sweeps, knots, 0, @sweeps.size, 0, @start(run))

    found.append(@crossings_in(run, knots))
  }

  found
}

fn Survey.crossings_in(self, run: Size, knots: Set<Link>) -> List<Size> {
  require run < @runs.size
  claim result.is_empty() == is_clear(@sweeps, knots, 0, @sweeps.size, @start(run), @start(run + 1))

  var found = List<Size>()
  for other in 0..run + 1 {
    invariant found.is_empty()
      == is_clear(@sweeps, knots, 0, @start(other), @start(run), @start(run + 1))

    if @runs[other].overlaps(@runs[run]) { found.append(@crossings_between(other, run, knots)) }
  }

  found
}

fn Survey.crossings_between(self, other: Size, run: Size, knots: Set<Link>) -> List<Size> {
  require other <= run < @runs.size
  spec low = @start(other)
  spec high = @start(other + 1)
  claim result.is_empty() == is_clear(@sweeps, knots, low, high, @start(run), @start(run + 1))

  var found = List<Size>()
  for later in @start(run)..@start(run + 1) {
    invariant found.is_empty() == is_clear(@sweeps, knots, low, high, @start(run), later)

    bounds = @bounds[later]
    if not @runs[other].overlaps(bounds) { continue }
    for earlier in @start(other)..min(@start(other + 1), later - 1) {
      invariant found.is_empty()
        == (is_clear(@sweeps, knots, low, high, @start(run), later)
          and is_clear(@sweeps, knots, low, earlier, later, later + 1))

      if @bounds[earlier].overlaps(bounds) and @clash(earlier, later, knots) {
        found.extend([earlier, later])
      }
    }
  }

  found
}

fn Survey.clash(self, earlier: Size, later: Size, knots: Set<Link>) -> Bool {
  require earlier < later < @sweeps.size

  (first, second) = (@sweeps[earlier], @sweeps[later])
  first.may_meet(second) and not (is_tied(first, knots) and is_tied(second, knots))
}

// The positions of the links that may fold over a neighbor, other than at the line's knots.
pub fn Survey.folds(self, knots: Set<Link>) -> List<Size> {
  claim result.is_empty() == keeps_unfolded(@sweeps, knots)

  var found = List<Size>()
  for at in 1..@sweeps.size {
    (sweep, next) = (@sweeps[at - 1], @sweeps[at])
    if sweep.may_fold_onto(next) and not (is_tied(sweep, knots) and is_tied(next, knots)) {
      found.extend([at - 1, at])
    }
  }

  found
}

// The positions of the links that may meet a wall and aren't tied.
pub fn Survey.wall_crossings(self, walls: [Link], knots: Set<Link>) -> List<Size> {
  claim result.is_empty() == keeps_off_walls(@sweeps, walls, knots)

  var found = List<Size>()
  for wall in walls { found.append(@crossings_of(wall, knots)) }

  found
}

fn Survey.crossings_of(self, wall: Link, knots: Set<Link>) -> List<Size> {
  claim result.is_empty() == is_clear_of(@sweeps, wall, knots, 0, @sweeps.size)

  standing = Sweep.still(wall)
  wall_bounds = standing.bounds()
  var found = List<Size>()
  for run, bounds in @runs {
    invariant found.is_empty() == is_clear_of(@sweeps, wall, knots, 0, @start(run))

    if not bounds.overlaps(wall_bounds) { continue }
    for at in @start(run)..@start(run + 1) {
      if @bounds[at].overlaps(wall_bounds)
          and @sweeps[at].may_meet(standing)
          and not is_tied(@sweeps[at], knots) {
        found.push(at)
      }
    }
  }

  found
}
