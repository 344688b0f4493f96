import ./geometry { Point }

test "a spot within one cell's size is always found" (place: Point, across: i8, down: i8) {
  offset = (Vector { x: F64(across), y: F64(down) } * 2.0).limited_to(cell_size - 0.01)
  var grid = Grid(), found = List<Size>()
  grid.add(Vector.of(place) + Vector { x: 1000.0 })
  grid.add(Vector.of(place) + offset)
  grid.add(Vector.of(place))
  grid.each_near(Vector.of(place), number => found.push(number))
  expect found.sorted() == [1, 2]
}
