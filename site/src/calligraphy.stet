// Turns points into SVG paths with the thicks and thins of a broad nib.
//
// SVG only has a round pen. So a path is written in a space that's stretched across the nib, and is
// drawn through `nib_transform`, which puts the path back and flattens the pen.
import ./dry_ink
import ./geometry { Link, Point }
import ./sheet { Sheet }
import ./sketch { Sketch, rounded_off }
import ./vector { Vector }

pub const nib_width = 104
pub const nib_matrix = [0.8, -0.6, 0.18, 0.24]
pub const nib_transform: Text = "matrix({nib_matrix.map(n => "{n}").join(" ")} 0 0)"

// The coordinates are even, so that the middle of any two is whole.
fn in_nib_space(point: Point) -> (Int, Int) {
  (x, y) = (Int(point.x), Int(point.y))
  (2 * ((4 * x - 3 * y) / 10), 2 * ((3 * x + 4 * y) / 3))
}

// A smooth curve that rounds off the points in `from..to`. It runs between the middles of links, so
// the curves for neighboring ranges join up.
pub fn curve(points: [Point], from: Int, to: Int) -> Text {
  require 0 <= from < to <= points.size

  (x, y) = in_nib_space(points[from])
  var path = "M{halfway(points, from - 1)}Q{x} {y} {halfway(points, from)}"
  for at in from + 1..to { path.add("T{halfway(points, at)}") }
  path
}

// The middle of the link that starts at a point. Beyond either end of the line, it's that end.
fn halfway(points: [Point], at: Int) -> Text {
  (x, y) = in_nib_space(points[max(at, 0)])
  (next_x, next_y) = in_nib_space(points[min(at + 1, points.size - 1)])
  "{(x + next_x) / 2} {(y + next_y) / 2}"
}

// A path for each of the pen's strokes, other than the one that has come alive.
pub fn dry_paths(sketch: Sketch, is_alive: Bool) -> List<Text> {
  var paths = List<Text>()
  for number, stroke in sketch.strokes {
    if is_alive and sketch.living_stroke() == number { continue }
    paths.push(dry_path(stroke))
  }

  paths
}

// A path for each stroke that's been written since. That ink may never move, so its corners are
// only rounded off here.
pub fn later_paths(ink: [Link]) -> List<Text> {
  dry_ink.strokes_in(ink)
    .map(stroke => dry_path(rounded_off(stroke.map(point => Vector.of(point)))))
}

fn dry_path(stroke: [Vector]) -> Text {
  var points = stroke.map(spot => spot.rounded())

  // A canvas draws nothing for a path with no length, so a dot is given a hair of it.
  if stroke.size == 1 { points.push((stroke[0] + Vector { y: 1.0 }).rounded()) }
  curve(points, 0, points.size)
}

// The line is drawn in pieces, so that its color can change along it.
const piece_count = 96

pub data Piece { key number: Int, path: Text, along: F64, leaves_sheet: Bool }

pub fn pieces(points: [Point], sheet: Sheet) -> List<Piece> {
  paper = sheet.inset(nib_width)
  var found = List<Piece>()
  for number in 0..piece_count {
    (from, to) = (points.size * number / piece_count, points.size * (number + 1) / piece_count)
    if from == to { continue }
    found.push(Piece {
      number,
      path: curve(points, from, to),
      // A short line stays near the color that it was written in.
      along: F64(number) / piece_count * min(F64(points.size) / 400.0, 1.0),
      leaves_sheet: points[max(from - 1, 0)..min(to + 1, points.size)].any(
        point => not paper.is_near(point, 0)
      ),
    })
  }

  found
}
