// Two rulers squeeze the whole flourish, which springs back when they let go.
//
// Each bead is drawn toward its place in a flattened copy of the shape that it began in. So a few
// loose curls squash just as a packed mass does.
import ./flourish { Flourish }
import ./vector { Vector }

// The rebound is softer than the press, so that it wobbles.
const pressing_stiffness = 0.005
const rebound_stiffness = 0.0008
const strongest_pull = 1.6

// The pulls add up against the root and the pins, and more than this would lock strands together.
const strongest_total_pull = 1600.0

// These are shares of the flourish's width. Dragging further squeezes harder.
const least_squeeze = 0.25
const most_squeeze = 0.45

// Even a tap presses for this long.
const least_pressing_ticks = 14
const rebound_ticks = 70

pub type Squash {
  pub readonly shape: List<Vector>,
  axis: Vector = Vector { y: 1.0 },
  squeeze: F64 = 0.0,
  pressed_ticks: Int = 0,
  released_ticks: Int = 0,
}

pub fn Squash.new(flourish: Flourish) -> Squash {
  Squash { shape: flourish.beads.map(bead => bead.at) }
}

// A press that comes before the rebound is over still has the first shape to spring back to.
pub fn Squash.again(self) -> Squash { Squash { shape: @shape } }

pub fn Squash.is_over(self) -> Bool { @released_ticks >= rebound_ticks }

// The middle of the shape in one direction, and how far it reaches to each side of that.
fn Squash.extent(self, direction: Vector) -> (F64, F64) {
  var low = F64.infinity(), high = -F64.infinity()
  for spot in @shape {
    low = min(low, spot.dot(direction))
    high = max(high, spot.dot(direction))
  }

  ((low + high) / 2.0, (high - low) / 2.0)
}

// `drag` is how far the hand has gone, or none once it's lifted. The flourish mustn't have grown.
pub fn Squash.tick(edit self, edit flourish: Flourish, drag: Vector?) {
  proved require flourish.beads.size == @shape.size

  if drag is not none or @pressed_ticks < least_pressing_ticks {
    @close_in(drag else Vector {})
    @press(edit flourish)
  } else {
    @released_ticks = min(@released_ticks, rebound_ticks - 1) + 1
    @rebound(edit flourish)
  }
}

// The curls are left free to bulge sideways.
fn Squash.press(self, edit flourish: Flourish) {
  require flourish.beads.size == @shape.size

  (middle, _) = @extent(@axis)
  most = min(strongest_pull, strongest_total_pull / F64(@shape.size))
  flourish.each_bead((at, edit bead) => {
    depth = middle + (@shape[at].dot(@axis) - middle) * (1.0 - @squeeze)
    bead.pull += (@axis * ((depth - bead.at.dot(@axis)) * pressing_stiffness)).limited_to(most)
    bead.slack = 1.0
  })
}

fn Squash.rebound(self, edit flourish: Flourish) {
  require flourish.beads.size == @shape.size

  stiffness = rebound_stiffness * (1.0 - F64(@released_ticks) / rebound_ticks)
  flourish.each_bead((at, edit bead) => bead.pull += (@shape[at] - bead.at) * stiffness)
}

fn Squash.close_in(edit self, drag: Vector) {
  @pressed_ticks = min(@pressed_ticks, least_pressing_ticks - 1) + 1
  if drag.length() > 250.0 {
    // The rulers are alike, so they turn whichever way is shorter.
    wanted = if drag.dot(@axis) < 0.0 { -drag } else { drag }
    @axis = @axis.toward(wanted.unit(), 0.2).unit()
  }

  @squeeze += (min(least_squeeze + drag.length() / 10_000.0, most_squeeze) - @squeeze) * 0.1
}

// The middle of a ruler's edge, and the way that it pushes.
pub data Ruler { at: Vector, facing: Vector, length: F64 }

pub fn Squash.rulers(self) -> List<Ruler> {
  if @released_ticks > 0 { return [] }
  (middle, half_depth) = @extent(@axis)
  (side_middle, half_width) = @extent(@axis.turned())
  center = @axis * middle + @axis.turned() * side_middle
  gap = half_depth * (1.0 - @squeeze) + 150.0
  [@axis, -@axis].map(facing => Ruler {
    at: center - facing * gap,
    facing,
    length: 2.0 * half_width + 900.0,
  })
}
