// An initial as it's being written, before anything has come alive.
import ./retrace
import ./sheet { Sheet }
import ./vector { Vector }

// A stroke with fewer points than this is a dot, as on an i.
const shortest_living = 5

// A stroke's points are about one link apart.
pub type Sketch { pub readonly sheet: Sheet, pub readonly strokes: List<List<Vector>> }

pub fn Sketch.new(sheet: Sheet) -> Sketch { Sketch { sheet, strokes: [] } }

pub fn Sketch.ink_used(self) -> Int { @strokes.sum(stroke => stroke.size) }

pub fn Sketch.begin_stroke(edit self, at: Vector) { @strokes.push([at]) }
pub fn Sketch.continue_stroke(edit self, to: Vector) { @strokes[@strokes.size - 1].push(to) }

// Rounds off the stroke, and moves a retraced part aside.
pub fn Sketch.end_stroke(edit self) {
  stroke = @strokes.pop() else return
  @strokes.push(retrace.set_aside(rounded_off(stroke), @strokes, @sheet))
}

// The same stroke, without the corners that a mouse leaves.
pub fn rounded_off(take stroke: List<Vector>) -> List<Vector> {
  for _ in 0..2 {
    rough = copy stroke
    for i in 1..stroke.size - 1 {
      stroke[i] = rough[i].toward((rough[i - 1] + rough[i + 1]) / 2.0, 0.5)
    }
  }

  stroke
}

// The stroke that will come alive is the last one that's more than a dot.
pub fn Sketch.living_stroke(self) -> Size? {
  @strokes.find_last_where(stroke => stroke.size >= shortest_living)
}

pub fn Sketch.tail(self) -> Vector? { @strokes[try @living_stroke()].last() }
