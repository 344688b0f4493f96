// Sample sheets, strokes and lines, and ways to measure them. Tests of any kind share these.
import ./alphabet { Letter }
import ./doodle { Doodle }
import ./flourish { Flourish, most_points }
import ./geometry { Link, links_of }
import ./pen
import ./sheet { Sheet }
import ./sketch { Sketch }
import ./vector { Vector }

// A scrap of paper, which fills in a few seconds.
pub const scrap = Sheet { half_width: 1600, half_height: 1200 }

// On a scrap of paper, a line bursts at about half of this.
pub const scrap_limit = 400

pub fn spot(x: F64, y: F64) -> Vector { Vector { x, y } }

// Each stroke is given by its corners.
pub fn written(strokes: [List<Vector>], on: Sheet = sheet.landscape) -> Sketch {
  var sketch = Sketch(on)
  for corners in strokes { _ = pen.write_stroke(corners, edit sketch) }
  sketch
}

pub fn alive(
  strokes: [List<Vector>],
  on: Sheet = sheet.landscape,
  limit: Size = most_points,
) -> Flourish {
  Flourish.of(written(strokes, on: on), limit: limit) else panic("nothing came alive")
}

pub fn run(edit doodle: Doodle, ticks: Int) {
  for _ in 0..ticks { doodle.tick() }
}

pub fn full_grown(letter: Letter) -> Doodle {
  var doodle = Doodle(letter.written_on(sheet.landscape), 1)
  doodle.flick(0.8)
  while doodle.growth.is_running { doodle.tick() }
  run(edit doodle, 200)
  doodle
}

pub fn living(doodle: Doodle) -> Flourish { doodle.flourish else panic("nothing is alive") }

pub fn spots_of(flourish: Flourish) -> List<Vector> {
  flourish.line.points.map(point => Vector.of(point))
}

pub fn pins_in(flourish: Flourish) -> List<Vector> {
  flourish.beads.filter(bead => bead.pin == :pushed_in).map(bead => Vector.of(bead.at.rounded()))
}

pub fn height_of(spots: [Vector]) -> F64 {
  heights = spots.map(at => at.y)
  (heights.max() else 0.0) - (heights.min() else 0.0)
}

// Solves for where two links would cross, which isn't how the line's own check goes about it.
fn cross(a: Link, b: Link) -> Bool {
  (along_a, along_b) = (Vector.of(a.to) - Vector.of(a.from), Vector.of(b.to) - Vector.of(b.from))
  between = Vector.of(b.from) - Vector.of(a.from)
  0.0 <= between.cross(along_b) / along_a.cross(along_b) < 1.0
    and 0.0 <= between.cross(along_a) / along_a.cross(along_b) < 1.0
}

pub fn count_crossings(flourish: Flourish) -> Int {
  links = links_of(flourish.line.points)
  var count = 0
  for at, link in links {
    count += links[..max(at - 1, 0)].count(other => cross(link, other))
    count += flourish.line.dry_ink.count(other => cross(link, other))
  }

  count
}
