// A stroke that has come alive. At each tick the springs propose a move, and the line has the last
// word on it.
import ./contacts { Contacts, Fence }
import ./dry_ink
import ./geometry { Link, Point, links_of }
import ./line { Line, link_length }
import ./margin { Load, Margin }
import ./sheet { Sheet, margin_width }
import ./sketch { Sketch }
import ./springs { Bead, steps_per_tick }
import ./vector { Vector }

pub const ticks_per_second = 60

// The size limit, which makes a line of 8 m.
pub const most_points = 4001

const margin_strength = 900

// Loads are whole numbers, in thousandths of a force.
const load_scale = 1000.0

// A link that has just been split takes about a quarter of a second to reach its full length.
const swelling = 2.5

pub type Flourish {
  pub readonly line: Line,
  pub readonly beads: List<Bead>,  // One for each of the line's points.
  pub readonly loads: List<Load>,  // The recent load on each panel of the margin.
  pub readonly tears: List<Link>,  // The panels that gave way, in order.
  sheet: Sheet,
  fence: Frozen<Fence>,            // Moments share this, since it's large and seldom changes.
  pub readonly initial_ink: Size,  // How many links of dry ink there were when it came alive.
}
  claim @initial_ink <= @line.dry_ink.size
  claim @line.most_points <= most_points
  claim @beads.size == @line.points.size
  claim @loads.size == @line.margin.panels.size
  claim @tears.is_empty() == @line.margin.is_whole

  // A tear numbers the panels afresh, and the fence has to count its pushes by the same numbers.
  claim @fence.panels == @line.margin.panels
  claim every method { @line.follows_from(old @line) }

// This is none if nothing but dots has been written.
pub fn Flourish.of(sketch: Sketch, limit: Size = most_points) -> Flourish? {
  require limit <= most_points
  claim if result is some(flourish) {
    flourish.line.most_points == limit and flourish.tears.is_empty()
  }

  living = try sketch.living_stroke()
  var ink = List<Link>()
  for number, stroke in sketch.strokes {
    if number != living { ink.append(dry_ink.links_for(rounded(stroke))) }
  }

  margin = Margin.around(sketch.sheet.inset(margin_width), margin_strength)
  line = try Line.of(rounded(sketch.strokes[living]), ink, margin, limit)
  Flourish {
    beads: beads_of(line),
    loads: List.filled(margin.panels.size, Load(0)),
    tears: [],
    sheet: sketch.sheet,
    fence: Frozen.of(Fence(ink, margin.panels)),
    initial_ink: ink.size,
    line,
  }
}

fn rounded(spots: [Vector]) -> List<Point> { spots.map(spot => spot.rounded()) }

fn beads_of(line: Line) -> List<Bead> {
  var beads = springs.beads_along(line.points.map(point => Vector.of(point)))
  for at, link in links_of(line.points) {
    if line.knots.has(link) {
      beads[at].is_fixed = true
      beads[at + 1].is_fixed = true
    }
  }

  beads
}

pub fn Flourish.tail(self) -> Vector { @beads[@beads.size - 1].at }

pub fn Flourish.each_bead(edit self, change: fn(Size, edit Bead)) {
  for at in 0..@beads.size { change(at, edit @beads[at]) }
}

pub fn Flourish.set_free(edit self, at: Size) { @beads[at].home = none }

// The dry ink that's been written since it came alive.
pub fn Flourish.later_ink(self) -> [Link] { @line.dry_ink[@initial_ink..] }

// Returns false if the line is in the way.
pub fn Flourish.write(edit self, ink: Link) -> Bool {
  if not @line.add_dry_ink(ink) { return false }
  @fence = Frozen.of(Fence(@line.dry_ink, @line.margin.panels))
  true
}

// Splits a link, whose halves then swell. Returns false if the line won't have it.
pub fn Flourish.grow(edit self, at: Size, curl: F64) -> Bool {
  require at < @beads.size - 1
  claim @beads.size == old @beads.size + if result { 1 } else { 0 }

  if not @line.grow(at) { return false }
  (before, after) = (@beads[at], @beads[at + 1])
  @beads[at].home = none
  @beads[at].rest = before.rest / 2.0
  @beads.insert(at + 1, Bead {
    at: before.at.toward(after.at, 0.5),
    velocity: before.velocity.toward(after.velocity, 0.5),
    rest: before.rest / 2.0,
    curl,
    vigor: before.vigor,
  })

  true
}

// `strain` multiplies the load on the margin.
pub fn Flourish.tick(edit self, strain: F64 = 1.0) {
  claim never panics
  claim (old @line).may_move_to(@line.points)

  contacts = Contacts.find(@beads, @fence)
  var pushes = List.filled(@loads.size, 0.0)
  for _ in 0..steps_per_tick {
    springs.add_spring_forces(edit @beads)
    contacts.add_forces(edit @beads, edit pushes)
    springs.advance(edit @beads)
  }

  @settle_with_line()
  @load_margin(pushes.map(push => push * strain))
  @ripen()
}

fn Flourish.ripen(edit self) {
  for at in 0..@beads.size {
    nearby_curl = (@beads[max(at - 1, 0)].curl + @beads[min(at + 1, @beads.size - 1)].curl) / 2.0
    edit bead = @beads[at]
    bead.pull = homeward(bead.at, @sheet)
    bead.slack = max(bead.slack - 0.15, 0.0)
    if bead.home is none {
      bead.rest = min(bead.rest + swelling, link_length)

      // Kinks slowly even out.
      bead.curl += (nearby_curl - bead.curl) * 0.015
    }
  }
}

// A bead whose point didn't follow it has run into something or off the desk, and stops dead.
fn Flourish.settle_with_line(edit self) {
  claim (old @line).may_move_to(@line.points)

  wanted = @beads.map(bead => bead.at.rounded())
  @line.move_to(wanted)
  for at, point in @line.points {
    if point != wanted[at] or @beads[at].at.distance(Vector.of(point)) >= 1.0 {
      @beads[at].at = Vector.of(point)
      @beads[at].velocity = Vector {}
    }
  }
}

// The margin feels the average of the last half second or so, and not a passing knock.
fn Flourish.load_margin(edit self, pushes: [F64]) {
  proved require pushes.size == @loads.size
  claim @line.points == old @line.points

  for at, push in pushes {
    load = F64(@loads[at]) * 0.96 + push / steps_per_tick * load_scale * 0.04
    @loads[at] = load.to_int_clamped(0, 1_000_000)
  }

  torn = @line.press_margin(@loads) else return
  @tears.push(torn)
  @loads = List.filled(@line.margin.panels.size, Load(0))
  @fence = Frozen.of(Fence(@line.dry_ink, @line.margin.panels))
  @burst_through(torn)
}

// What was straining against the margin is thrown out through the gap.
fn Flourish.burst_through(edit self, torn: Link) {
  for edit bead in @beads {
    nearness = max(1.0 - bead.at.distance(Vector.of(torn.middle())) / 2400.0, 0.0)
    bead.velocity += outward(torn) * (nearness * 9.0)
  }
}

// The margin's panels run clockwise.
pub fn outward(panel: Link) -> Vector {
  (Vector.of(panel.from) - Vector.of(panel.to)).unit().turned()
}

// The desk is slightly dished, so that what spills out stays close by. It lets the flourish spread
// along the sheet's longer side, where the window has room to show it.
fn homeward(at: Vector, sheet: Sheet) -> Vector {
  (across, down) = if sheet.half_width > sheet.half_height {
    (7000.0, 3200.0)
  } else {
    (3200.0, 7000.0)
  }

  (Vector { x: at.x.clamp(-across, across), y: at.y.clamp(-down, down) } - at) * 2.5e-6
}
