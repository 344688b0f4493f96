// Where and when the flourish tries to grow. Whether it may is up to the line.
import random { Rng }
import ./flourish { Flourish, ticks_per_second }

// Paces are in links for each tick. The body reaches its full pace at `grown_size` links.
const tail_pace = 0.06
const surge_pace = 0.6
const body_pace = 0.95
const grown_size = 400.0
const stroked_pace = 0.06  // For each bead that's just been stroked.

// A part that's been stroked goes on growing for a second, not counting any time that growth waits.
const wilting = 1.0 / ticks_per_second

// A crowded line is searched for room in this many places at each tick.
const tries = 10

// A link of the letter is taut when it's stretched by this much.
const taut_stretch = 12.0

// The tail grows in its last few links, and winds tighter as it goes.
const tail_links = 10
const winding_links = 45.0
const tail_curl = 0.45

// Each time the line has gained this many links, a stretch of it is twisted into a scroll.
const links_per_scroll = 55

pub type Growth {
  rng: Rng,
  pub readonly is_running: Bool = false,
  surge: F64 = 0.0,    // What's left of the last flick.
  winding: F64 = 0.0,  // From -1 to 1, how tightly the tail is wound, and which way.
  pent_up: Int = 0,    // This rises at each tick that finds no room, and falls as the line grows.
  links_grown: Int = 0,
}
  claim 0 <= @pent_up <= 10 * ticks_per_second

pub fn Growth.new(seed: Int) -> Growth { Growth { rng: random.new(seed) } }

// Sets the flourish running. `strength` is from 0 to 1.
pub fn Growth.flick(edit self, strength: F64) {
  @is_running = true
  @surge = max(@surge, strength)
}

pub fn Growth.calm(edit self) {
  @is_running = false
  @surge = 0.0
  @pent_up = 0
}

pub fn Growth.is_shut_in(self) -> Bool { @pent_up > 8 * ticks_per_second }

// Growth that finds no room makes the line lean harder on whatever margin it touches.
pub fn Growth.strain(self) -> F64 { 1.0 + F64(@pent_up) / ticks_per_second }

pub fn Growth.feed(edit self, edit flourish: Flourish) {
  claim flourish.line.follows_from(old flourish.line)

  if flourish.line.is_full_grown() {
    @calm()
  } else {
    @grow_where_stroked(edit flourish)
    if @is_running { @run(edit flourish) }
  }

  flourish.each_bead((_, edit bead) => bead.vigor = max(bead.vigor - wilting, 0.0))
}

fn Growth.grow_where_stroked(edit self, edit flourish: Flourish) {
  claim flourish.line.follows_from(old flourish.line)

  vigors = flourish.beads[..flourish.beads.size - 1].map(bead => bead.vigor)
  if not @rng.chance(min(vigors.sum() * stroked_pace, 1.0)) { return }
  for _ in 0..tries {
    at = @rng.weighted(vigors) else return
    if @grow(edit flourish, at, flourish.beads[at].curl + @kink()) { return }
  }
}

// A perfectly straight line wouldn't know which way to buckle.
fn Growth.kink(edit self) -> F64 { (@rng.float() - 0.5) * 0.1 }

fn Growth.run(edit self, edit flourish: Flourish) {
  claim flourish.line.follows_from(old flourish.line)

  size = flourish.beads.size
  if @rng.chance(tail_pace + surge_pace * @surge) { @grow_tail(edit flourish) }
  if @rng.chance(body_pace * min(F64(size) / grown_size, 1.0)) { @grow_body(edit flourish) }
  @surge *= 0.995
  change = if flourish.beads.size > size { -20 } else { 1 }
  @pent_up = (@pent_up + change).clamp(0, 10 * ticks_per_second)

  // If the tail is trapped, life creeps back up the letter in search of a way out.
  if @pent_up > ticks_per_second and @rng.chance(0.3) { free_last_written(edit flourish, @kink()) }
}

// Knots can't grow, so it passes over any number of them at once.
fn free_last_written(edit flourish: Flourish, kink: F64) {
  last = flourish.beads.find_last_where(bead => bead.home is not none and not bead.is_fixed) else 0
  flourish.each_bead((at, edit bead) => {
    if at < last or bead.home is none { return }
    bead.home = none
    bead.curl += kink
  })
}

fn Growth.grow_tail(edit self, edit flourish: Flourish) {
  claim flourish.line.follows_from(old flourish.line)

  tail = flourish.beads.size - 1
  flourish.set_free(tail)
  free_links = flourish.beads[max(tail - tail_links, 0) + 1..].count(bead => bead.home is none)
  at = tail - 1 - @rng.below(free_links)
  if not @grow(edit flourish, at, flourish.beads[at + 1].curl) { return }

  curl = @winding * tail_curl
  flourish.each_bead((number, edit bead) => {
    if number > tail - free_links { bead.curl += (curl - bead.curl) * 0.2 }
  })

  direction = if @winding == 0.0 { @either_way() } else { @winding.sign() }
  @winding = (@winding + direction / winding_links).clamp(-1.0, 1.0)
}

// The letter itself is spared, unless it's pulled taut, as an O is when it fills up from within.
fn Growth.grow_body(edit self, edit flourish: Flourish) {
  claim flourish.line.follows_from(old flourish.line)

  for _ in 0..tries {
    at = @rng.below(flourish.beads.size - 1)

    // The yank that starts it off would otherwise count.
    if @links_grown > links_per_scroll { free_if_taut(edit flourish, at) }
    if flourish.beads[at].home is none and @grow(edit flourish, at, flourish.beads[at].curl) {
      return
    }
  }
}

fn free_if_taut(edit flourish: Flourish, at: Size) {
  require at < flourish.beads.size - 1
  claim flourish.beads.size == old flourish.beads.size

  bead = flourish.beads[at]
  if bead.home is none or bead.at.distance(flourish.beads[at + 1].at) < bead.rest + taut_stretch {
    return
  }

  for nearby in max(at - 20, 0)..min(at + 20, flourish.beads.size) { flourish.set_free(nearby) }
}

fn Growth.grow(edit self, edit flourish: Flourish, at: Size, curl: F64) -> Bool {
  require at < flourish.beads.size - 1
  claim flourish.beads.size == old flourish.beads.size + if result { 1 } else { 0 }

  if not flourish.grow(at, curl) { return false }
  @links_grown += 1
  if @links_grown % links_per_scroll == 0 { twist(edit flourish, at, @either_way()) }
  true
}

fn Growth.either_way(edit self) -> F64 {
  if @rng.chance(0.5) { 1.0 } else { -1.0 }
}

// A ribbon that curls one way before a spot and the other way after it winds into a double spiral.
fn twist(edit flourish: Flourish, center: Size, direction: F64) {
  (reach, tightest) = (40.0, 0.65)
  flourish.each_bead((at, edit bead) => {
    offset = F64(at) - F64(center) + 0.5
    if bead.home is not none or offset.abs() > reach { return }
    added = direction * offset.sign() * tightest * (1.0 - offset.abs() / reach)
    bead.curl = (bead.curl + added).clamp(-tightest, tightest)
  })
}
