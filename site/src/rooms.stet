// Dry strokes part the sheet into rooms, each of which a line could spread over.
import ./geometry { Bounds, Link, links_of }
import ./sheet { Sheet, margin_width }
import ./vector { Vector }

// Rooms are measured in squares of 5 mm, since curls can't get through a narrower gap.
const square_size = 200

// Spots that are this far apart are never in the same square.
const next_door = 290.0

// Ink that's closer than this to a stroke is another pass of it.
const same_stroke = 36.0

data Square { column: Int, row: Int }

// A line in a trap can neither fill the sheet nor get at the margin to burst it.
data Room { area: Int, is_trap: Bool }

pub type Rooms { floor: Bounds, walls: List<Link>, by_square: Map<Square, Room> }

pub fn Rooms.new(sheet: Sheet, dry: [List<Vector>]) -> Rooms {
  // The squares along the margin are left out, since curls that crowd through there would tear it.
  floor = sheet.inset(margin_width + square_size)
  last = square_at(Vector { x: F64(floor.right), y: F64(floor.bottom) }, floor)
  var bare = Set<Square>(), by_square = Map<Square, Room>()
  for column in 0..=last.column {
    for row in 0..=last.row { bare.add(Square { column, row }) }
  }

  half = bare.size / 2
  for stroke in dry {
    for spot in stroke { bare.swap_remove(square_at(spot, floor)) }
  }

  while not bare.is_empty() {
    squares = take_room(edit bare)
    is_enclosed = squares.all(it => 0 < it.column < last.column and 0 < it.row < last.row)
    room = Room { area: squares.size, is_trap: is_enclosed and squares.size < half }
    for square in squares { by_square[square] = room }
  }

  walls = dry.flat_map(spots => links_of(spots.map(spot => spot.rounded())))
  Rooms { floor, walls, by_square }
}

// A spot that's off the floor counts as in the nearest square.
fn square_at(spot: Vector, floor: Bounds) -> Square {
  Square {
    column: (spot.x.to_int_clamped(floor.left, floor.right - 1) - floor.left) / square_size,
    row: (spot.y.to_int_clamped(floor.top, floor.bottom - 1) - floor.top) / square_size,
  }
}

// Takes out one of the squares, and all that can be reached from it.
fn take_room(edit bare: Set<Square>) -> List<Square> {
  var room = List<Square>(), ahead = [bare.key_at(0)].list()
  while ahead.pop() is some(square) {
    if not bare.swap_remove(square) { continue }
    room.push(square)
    for (across, down) in [(1, 0), (-1, 0), (0, 1), (0, -1)] {
      ahead.push(Square { column: square.column + across, row: square.row + down })
    }
  }

  room
}

// The room that lies one way from a spot on a stroke. It has no area if the margin is right there,
// and is none if other ink is.
fn Rooms.beside(self, spot: Vector, way: Vector) -> Room? {
  door = spot + way * next_door
  view = Link { from: (spot + way * same_stroke).rounded(), to: door.rounded() }
  if @walls.any(wall => wall.meets(view)) { return none }
  if not @floor.has(view.to) { return Room { area: 0, is_trap: true } }
  @by_square.get(square_at(door, @floor))
}

// Whether there's less room this way from a spot than the other way. Anything is better than being
// squeezed against the margin.
pub fn Rooms.is_cramped(self, spot: Vector, way: Vector) -> Bool {
  room = @beside(spot, way) else return false
  room.area < (@beside(spot, -way)?.area else 1)
}

// Whether the largest room that's beside a stroke is no trap.
pub fn Rooms.has_way_out(self, stroke: [Vector]) -> Bool {
  var rooms = List<Room>()
  for at in 1..stroke.size {
    way = (stroke[at] - stroke[at - 1]).unit().turned()
    rooms.append([way, -way].filter_map(side => @beside(stroke[at], side)))
  }

  rooms.max_by(room => room.area) is some(largest) and not largest.is_trap
}
