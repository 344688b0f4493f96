import ./pen
import ./samples { spot, written }

test "a quick stroke is filled in with a point for every link" {
  sketch = written([[spot(0, 0), spot(430, 0)]])
  expect sketch.strokes[0].map(at => at.rounded().x) == [0, 80, 160, 240, 320, 400]
}

test "the last stroke will come alive, but the dot on an i won't" {
  dot = [spot(0, -500)]
  expect written([dot]).tail() is none
  expect written([[spot(0, 0), spot(800, 0)], [spot(0, 400), spot(0, 1200)], dot]).tail()
    == spot(0, 1200)
}

test "the pen doesn't write on the desk, or on the margin" {
  expect written([[spot(4300, 0), spot(0, 0)]]).strokes.is_empty()
  expect written([[spot(3250, 0), spot(9000, 0)]]).tail() == spot(3650, 0)
}

test "a long scribble empties the pen" {
  scribble = List.filled_by(40, i => spot(F64(i % 2) * 3000.0, F64(i) * 50.0))
  sketch = written([scribble, [spot(0, -900), spot(900, -900)]])
  expect pen.is_empty(sketch, none) and sketch.strokes.map(stroke => stroke.size) == [800]
}
