// Strokes that are gone over again at the edge of the sheet.
import ./doodle { Doodle }
import ./flourish { ticks_per_second }
import ./samples { living, spot, written }
import ./sheet { Sheet, margin_width }
import ./vector { Vector }

const cm = 400.0
const links_per_meter = 500

// The middle of the border is this far in from the margin.
const in_border = -0.5 * cm

type Edge = bottom | left | top | right

// The spot that's some way along an edge from its middle, and some way in from the margin there.
fn by_edge(paper: Sheet, edge: Edge, along: F64, inward: F64) -> Vector {
  across = F64(paper.half_width - margin_width) - inward
  down = F64(paper.half_height - margin_width) - inward
  match edge {
    :bottom => spot(along, down)
    :left => spot(-across, along)
    :top => spot(along, -down)
    :right => spot(across, along)
  }
}

fn flicked(strokes: [List<Vector>], paper: Sheet, seed: Int = 1) -> Doodle {
  var doodle = Doodle(written(strokes, on: paper), seed)
  doodle.flick(0.8)
  doodle
}

// Whether it gets this long within a minute, with the margin whole and without being called shut
// in.
fn grows_within_margin(edit doodle: Doodle, links: Int) -> Bool {
  for _ in 0..60 * ticks_per_second {
    doodle.tick()
    if doodle.has_burst() or doodle.growth.is_shut_in() { return false }
    if living(doodle).beads.size > links { return true }
  }

  false
}

test "a dash that's gone over in any border of either sheet fills the sheet, and then bursts it" {
  set_time_limit(5m)
  (paper, edge) = (each(sheet.landscape, sheet.portrait), each(Edge.all))
  dash = [-2.5 * cm, 2.5 * cm].map(along => by_edge(paper, edge, along, in_border))
  var doodle = flicked([dash, dash.reversed()], paper)
  expect grows_within_margin(edit doodle, 3 * links_per_meter)
  expect not grows_within_margin(edit doodle, 8 * links_per_meter) and doodle.has_burst()
}

test "an L whose foot is gone over in the bottom border is still inside the margin at 2 m" {
  set_time_limit(2m)
  foot = [spot(-2.5 * cm, 2800), spot(2.5 * cm, 2800)].list()
  var doodle = flicked([[spot(-2.5 * cm, 2600.0 - 10.0 * cm)] + foot, foot], sheet.landscape)
  expect grows_within_margin(edit doodle, 2 * links_per_meter)
}

test "two or three dashes in a border stay inside the margin, whichever way each is written" {
  set_time_limit(5m)
  (paper, edge) = (each(sheet.landscape, sheet.portrait), each(Edge.all))
  dash = [-2.5 * cm, 2.5 * cm].map(along => by_edge(paper, edge, along, in_border))
  var dashes = List<List<Vector>>()
  for _ in 0..each(2, 3) { dashes.push(each(dash, dash.reversed())) }
  var doodle = flicked(dashes, paper)
  expect grows_within_margin(edit doodle, links_per_meter / 2)
}

type Shape = dash | l | c | z | u | box

// Its corners in centimeters, along the edge and in from its foot, which runs from -half to half.
table corners_of(shape: Shape, half: F64) -> List<(F64, F64)> {
  :dash | _ => [(-half, 0.0), (half, 0.0)]
  :l    | _ => [(-half, 4.0), (-half, 0.0), (half, 0.0)]
  :c    | _ => [(half, 4.0), (-half, 4.0), (-half, 0.0), (half, 0.0)]
  :z    | _ => [(-half, 4.0), (half, 4.0), (-half, 0.0), (half, 0.0)]
  :u    | _ => [(-half, 4.0), (-half, 0.0), (half, 0.0), (half, 4.0)]
  :box  | _ => [(half, 0.0), (half, 4.0), (-half, 4.0), (-half, 0.0), (half, 0.0)]
}

fn standing(shape: Shape, half: F64, paper: Sheet, edge: Edge, base: F64) -> List<Vector> {
  corners_of(shape, half).map(((x, y)) => by_edge(paper, edge, x * cm, base + y * cm))
}

// A hand is heard from every so often on its way from one corner to the next.
table Pace | step: F64 {
  slow     | 20.0
  steady   | 120.0
  quick    | 500.0
}

fn paced(corners: [Vector], pace: Pace) -> List<Vector> {
  var spots = [corners[0]].list()
  for at in 1..corners.size {
    steps = (corners[at].distance(corners[at - 1]) / pace.step).to_int_clamped(1, 1000)
    for step in 1..=steps {
      spots.push(corners[at - 1].toward(corners[at], F64(step) / F64(steps)))
    }
  }

  spots
}

// The pen goes over the foot or all of it in a new stroke, or straight back without being lifted.
type Pass = foot | foot_backward | whole | whole_backward | straight_back

type HalfWidth = Int where 2 <= it <= 5

test "whatever stands on an edge and is gone over again grows into the sheet" (
  is_tall: Bool,
  edge: Edge,
  shape: Shape,
  half: HalfWidth,
  is_in_border: Bool,
  pass: Pass,
  pace: Pace,
  seed: u8,
) {
  set_time_limit(5m)

  // Both sides of a box's foot are walled in.
  if shape == :box and pass is :foot | :foot_backward { return }
  paper = if is_tall { sheet.portrait } else { sheet.landscape }
  base = if is_in_border { in_border } else { 0.45 * cm }
  whole = paced(standing(shape, F64(half), paper, edge, base), pace)
  foot = paced(standing(:dash, F64(half), paper, edge, base), pace)
  strokes: List<List<Vector>> = match pass {
    :foot => [whole, foot]
    :foot_backward => [whole, foot.reversed()]
    :whole => [whole, whole]
    :whole_backward => [whole, whole.reversed()]
    :straight_back => [whole + whole.reversed()]
  }

  var doodle = flicked(strokes, paper, seed: seed)
  expect grows_within_margin(edit doodle, links_per_meter)
}

test "a stroke that's gone over from one side of the sheet to the other grows on its wider side" {
  set_time_limit(5m)
  (paper, edge, inward) =
    (sheet.landscape, each(Edge.bottom, Edge.top), each(in_border, cm, 3.0 * cm))
  rule = [-10.0 * cm, 10.0 * cm].map(along => by_edge(paper, edge, along, inward))
  var doodle = flicked([rule, rule.reversed()], paper)
  expect grows_within_margin(edit doodle, 2 * links_per_meter)
}

test "a frame that's written twice around the border fills the sheet" {
  set_time_limit(2m)
  frame = [(-1, -1), (1, -1), (1, 1), (-1, 1), (-1, -1)].map(
    ((x, y)) => spot(F64(x) * 4000.0, F64(y) * 2800.0)
  )
  var doodle = flicked([frame, each(frame, frame.reversed())], sheet.landscape)
  expect grows_within_margin(edit doodle, 2 * links_per_meter)
}

test "a line that a closed box walls in against the margin gets out by bursting it" {
  set_time_limit(2m)
  strokes =
    [Shape.box, :dash].map(shape => standing(shape, 2.0, sheet.landscape, :bottom, in_border))
  var doodle = flicked(strokes, sheet.landscape)
  for _ in 0..20 * ticks_per_second { doodle.tick() }
  expect living(doodle).beads.size > links_per_meter and not doodle.growth.is_shut_in()
}

test "a stroke in the border that's beside another, or crosses it, stays as it's written" {
  (paper, edge) = (each(sheet.landscape, sheet.portrait), each(Edge.all))
  dash = standing(:dash, 2.5, paper, edge, in_border)
  other = each(standing(:dash, 2.5, paper, edge, 0.45 * cm), [
    by_edge(paper, edge, 0.0, 4.0 * cm),
    by_edge(paper, edge, 0.0, in_border),
  ])

  expect written([other, dash], on: paper).strokes[1] == written([dash], on: paper).strokes[0]
}
