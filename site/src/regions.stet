// Dry strokes part the sheet into regions, each of which a line could spread over.
import ./geometry { Bounds, Link, links_of }
import ./sheet { Sheet, margin_width }
import ./vector { Vector }

// Regions are measured in squares of 5 mm, since curls can't get through a narrower gap.
const square_size = 200

// Spots that are this far apart are never in the same square.
const next_door = 290.0

// Ink that's closer than this to a stroke is another pass of it.
const same_stroke = 36.0

data Square { column: Int, row: Int }

// A line in a trap can neither fill the sheet nor get at the margin to burst it.
pub data Region { area: Int, is_trap: Bool }

// What lies just to one side of a stroke.
pub type Neighbor = margin | ink | region(Region)

pub type Regions {
  pub readonly walls: List<Link>,  // The links of the dry strokes.
  floor: Bounds,
  by_square: Map<Square, Region>,
}

pub fn Regions.new(sheet: Sheet, dry: [List<Vector>]) -> Regions {
  // The squares along the margin are left out, since curls that crowd through there would tear it.
  floor = sheet.inset(margin_width + square_size)
  last = square_at(Vector { x: F64(floor.right), y: F64(floor.bottom) }, floor)
  var bare = Set<Square>(), by_square = Map<Square, Region>()
  for column in 0..=last.column {
    for row in 0..=last.row { bare.add(Square { column, row }) }
  }

  half = bare.size / 2
  for stroke in dry {
    for spot in stroke { bare.swap_remove(square_at(spot, floor)) }
  }

  while not bare.is_empty() {
    squares = take_region(edit bare)
    is_enclosed = squares.all(it => 0 < it.column < last.column and 0 < it.row < last.row)
    region = Region { area: squares.size, is_trap: is_enclosed and squares.size < half }
    for square in squares { by_square[square] = region }
  }

  walls = dry.flat_map(spots => links_of(spots.map(spot => spot.rounded())))
  Regions { floor, walls, by_square }
}

// A spot that's off the floor counts as in the nearest square.
fn square_at(spot: Vector, floor: Bounds) -> Square {
  Square {
    column: (spot.x.to_int_clamped(floor.left, floor.right - 1) - floor.left) / square_size,
    row: (spot.y.to_int_clamped(floor.top, floor.bottom - 1) - floor.top) / square_size,
  }
}

// Takes out one of the squares, and all that can be reached from it.
fn take_region(edit bare: Set<Square>) -> List<Square> {
  var region = List<Square>(), ahead = [bare.key_at(0)].list()
  while ahead.pop() is some(square) {
    if not bare.swap_remove(square) { continue }
    region.push(square)
    for (across, down) in [(1, 0), (-1, 0), (0, 1), (0, -1)] {
      ahead.push(Square { column: square.column + across, row: square.row + down })
    }
  }

  region
}

// Looks one way from a spot on a stroke. A square that a dry stroke passes through counts as ink.
pub fn Regions.neighbor(self, spot: Vector, way: Vector) -> Neighbor {
  door = spot + way * next_door
  view = Link { from: (spot + way * same_stroke).rounded(), to: door.rounded() }
  if @walls.any(wall => wall.meets(view)) { return :ink }
  if not @floor.has(view.to) { return :margin }
  if @by_square.get(square_at(door, @floor)) is some(region) { :region(region) } else { :ink }
}

// Whether the largest region that's beside a stroke is no trap.
pub fn Regions.has_way_out(self, stroke: [Vector]) -> Bool {
  var beside = List<Region>()
  for at in 1..stroke.size {
    right = (stroke[at] - stroke[at - 1]).unit().turned()
    for way in [right, -right] {
      if @neighbor(stroke[at], way) is :region(region) { beside.push(region) }
    }
  }

  beside.max_by(region => region.area) is some(largest) and not largest.is_trap
}
