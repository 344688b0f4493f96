import ./geometry { link, point }
import ./vector { Vector }

// Reads a path as a browser would, and gives the places where its curves start and end.
pub fn spots_on(path: Str, transform: Str = nib_transform) -> List<Vector> {
  matrix = numbers_in(transform.replace("matrix(", "").replace(")", ""))
  path.replace("M", "").replace("Q", "T").split('T').list().map(command => {
    numbers = numbers_in(command)
    (u, v) = (numbers[numbers.size - 2], numbers[numbers.size - 1])
    Vector { x: matrix[0] * u + matrix[2] * v, y: matrix[1] * u + matrix[3] * v }
  })
}

pub fn numbers_in(text: Str) -> List<F64> {
  text.words().list().map(word => word.to_float() else panic("{word} isn't a number"))
}

test "the nib's transform puts any point back in its place" (dot: Point) {
  for spot in spots_on(curve([dot], 0, 1)) { expect spot.distance(Vector.of(dot)) < 2.0 }
}

test "the pieces join up, through the middle of every link from root to tail" (size: u8) {
  points = List.filled_by(Int(size) + 2, i => point(i * 60 - 3000, i % 2 * 40))
  var drawn = [Vector.of(points[0])].list()
  for piece in pieces(points, sheet.landscape) {
    spots = spots_on(piece.path)
    expect spots[0].distance(drawn[drawn.size - 1]) < 2.0
    expect piece.leaves_sheet or spots.all(spot => spot.x < 4150.0)
    drawn.extend(spots[1..])
  }

  expect drawn.size == points.size + 1
  for i in 1..points.size {
    expect drawn[i].distance(Vector { x: F64(i * 60 - 3030), y: 20.0 }) < 2.0
  }

  expect drawn[points.size].distance(Vector.of(points[points.size - 1])) < 2.0
}

test "later ink is drawn a stroke at a time, even where one begins at the end of another" {
  ink = [link(0, 0, 0, 0), link(0, 0, 80, 0), link(80, 0, 80, 0), link(0, 90, 0, 90)]
  expect later_paths(ink) == [
    curve([point(0, 0), point(80, 0)], 0, 2),
    curve([point(80, 0), point(80, 1)], 0, 2),
    curve([point(0, 90), point(0, 91)], 0, 2),
  ]
}
