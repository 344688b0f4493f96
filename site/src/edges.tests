// Strokes that are gone over again at the edge of the sheet.
import ./doodle { Doodle, living }
import ./flourish { ticks_per_second }
import ./sheet { Sheet, margin_width }
import ./sketch { spot, written }
import ./vector { Vector }

const cm = 400.0
const links_per_meter = 500

// The middle of the border is this far in from the margin.
const in_border = -0.5 * cm

type Edge = bottom | left | top | right

// The spot that's some way along an edge from its middle, and some way in from the margin there.
fn by_edge(paper: Sheet, edge: Edge, along: F64, inward: F64) -> Vector {
  across = F64(paper.half_width - margin_width) - inward
  down = F64(paper.half_height - margin_width) - inward
  match edge {
    :bottom => spot(along, down)
    :left => spot(-across, along)
    :top => spot(along, -down)
    :right => spot(across, along)
  }
}

fn flicked(strokes: [List<Vector>], paper: Sheet, seed: Int = 1) -> Doodle {
  var doodle = Doodle(written(strokes, on: paper), seed)
  doodle.flick(0.8)
  doodle
}

// Whether it gets this long within a minute, with the margin whole and without being called shut
// in.
fn grows_within_margin(edit doodle: Doodle, links: Int) -> Bool {
  for _ in 0..60 * ticks_per_second {
    doodle.tick()
    if doodle.has_burst() or doodle.growth.is_shut_in() { return false }
    if living(doodle).beads.size > links { return true }
  }

  false
}

test "a dash that's gone over in any border of either sheet fills the sheet, and then bursts it" {
  set_time_limit(5m)
  (paper, edge) = (each(sheet.landscape, sheet.portrait), each(Edge.all))
  dash = [-2.5 * cm, 2.5 * cm].map(along => by_edge(paper, edge, along, in_border))
  var doodle = flicked([dash, dash.reversed()], paper)
  expect grows_within_margin(edit doodle, 3 * links_per_meter)
  expect not grows_within_margin(edit doodle, 8 * links_per_meter) and doodle.has_burst()
}

test "an L whose foot is gone over in the bottom border is still inside the margin at 2 m" {
  set_time_limit(2m)
  foot = [spot(-2.5 * cm, 2800), spot(2.5 * cm, 2800)].list()
  var doodle = flicked([[spot(-2.5 * cm, 2600.0 - 10.0 * cm)] + foot, foot], sheet.landscape)
  expect grows_within_margin(edit doodle, 2 * links_per_meter)
}
