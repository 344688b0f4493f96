// Exact geometry on whole numbers, so that rounding can never hide a crossing.
part proofs/geometry

// A unit is a fortieth of a millimeter, and the middle of the sheet is at zero.
pub const units_per_meter = 40_000
pub const farthest = 20_000

pub type Coordinate = Int where -farthest <= it <= farthest

pub data Point { x: Coordinate, y: Coordinate }

// A straight piece of ink, or of the margin.
pub data Link { from: Point, to: Point }

pub data Bounds { left: Coordinate, top: Coordinate, right: Coordinate, bottom: Coordinate }

pub fn Point.squared_distance(self, other: Point) -> Int {
  (@x - other.x) * (@x - other.x) + (@y - other.y) * (@y - other.y)
}

pub fn Link.middle(self) -> Point { Point { x: (@from.x + @to.x) / 2, y: (@from.y + @to.y) / 2 } }

// A spot that's about 2 mm from the middle of the link. The side is 1 for its right, or -1.
pub fn Link.beside(self, side: i8) -> Point {
  (across, down) = (Int(@to.x) - @from.x, Int(@to.y) - @from.y)
  longer = max(max(across.abs(), down.abs()), 1)
  Point {
    x: (@middle().x - down * side * 70 / longer).clamp(-farthest, farthest),
    y: (@middle().y + across * side * 70 / longer).clamp(-farthest, farthest),
  }
}

pub fn Link.bounds(self) -> Bounds {
  Bounds {
    left: min(@from.x, @to.x),
    top: min(@from.y, @to.y),
    right: max(@from.x, @to.x),
    bottom: max(@from.y, @to.y),
  }
}

// Whether two links have any point in common. Merely touching counts.
pub fn Link.meets(self, other: Link) -> Bool {
  @bounds().overlaps(other.bounds()) and @separates(other) and other.separates(self)
}

// Whether the next link, which starts where this one ends, runs straight back along it. A link with
// no length has no direction, so it counts as a fold too.
pub fn Link.folds_onto(self, next: Link) -> Bool {
  (across, down) = (Int(@to.x) - @from.x, Int(@to.y) - @from.y)
  (next_across, next_down) = (Int(next.to.x) - next.from.x, Int(next.to.y) - next.from.y)
  across * next_down == down * next_across and across * next_across + down * next_down <= 0
}

// Whether the other link reaches the endless line that runs through this one.
fn Link.separates(self, other: Link) -> Bool {
  (first, second) = (@side(other.from), @side(other.to))
  (first <= 0 and second >= 0) or (first >= 0 and second <= 0)
}

// This is positive on one side of the link, negative on the other, and zero in line with it.
fn Link.side(self, point: Point) -> Int {
  (@to.x - @from.x) * (point.y - @from.y) - (@to.y - @from.y) * (point.x - @from.x)
}

pub fn Bounds.overlaps(self, other: Bounds) -> Bool {
  @left <= other.right and other.left <= @right and @top <= other.bottom and other.top <= @bottom
}

pub fn Bounds.covers(self, other: Bounds) -> Bool {
  @left <= other.left and other.right <= @right and @top <= other.top and other.bottom <= @bottom
}

pub fn Bounds.joined(self, other: Bounds) -> Bounds {
  Bounds {
    left: min(@left, other.left),
    top: min(@top, other.top),
    right: max(@right, other.right),
    bottom: max(@bottom, other.bottom),
  }
}

pub fn Bounds.is_near(self, point: Point, reach: Coordinate) -> Bool {
  @left - reach < point.x < @right + reach and @top - reach < point.y < @bottom + reach
}

// A point on the edge isn't inside.
pub fn Bounds.has(self, point: Point) -> Bool {
  @left < point.x < @right and @top < point.y < @bottom
}

// The four sides, clockwise from the top left corner.
pub fn Bounds.sides(self) -> [Link; 4] {
  (top_left, top_right) = (Point { x: @left, y: @top }, Point { x: @right, y: @top })
  (bottom_left, bottom_right) = (Point { x: @left, y: @bottom }, Point { x: @right, y: @bottom })
  [
    Link { from: top_left, to: top_right },
    Link { from: top_right, to: bottom_right },
    Link { from: bottom_right, to: bottom_left },
    Link { from: bottom_left, to: top_left },
  ]
}

// The link that starts at this point of a line.
pub fn link_at(points: [Point], at: Int) -> Link {
  require 0 <= at < points.size - 1

  Link { from: points[at], to: points[at + 1] }
}

pub fn links_of(points: [Point]) -> List<Link> {
  claim result.size == max(points.size - 1, 0)
  claim every at in 0..result.size { result[at] == link_at(points, at) }

  List.filled_by(max(points.size - 1, 0), at => link_at(points, at))
}

// Every rule about crossings rests on `meets`, so this ties it to what the word means. If the spot
// `s / whole` of the way along one link is also `t / whole` of the way along another, they meet.
pub proof fn sharing_a_spot_is_meeting(a: Link, b: Link, s: Int, t: Int, whole: Int) {
  require whole > 0, 0 <= s <= whole, 0 <= t <= whole
  require a.from.x * (whole - s) + a.to.x * s == b.from.x * (whole - t) + b.to.x * t
  require a.from.y * (whole - s) + a.to.y * s == b.from.y * (whole - t) + b.to.y * t
  claim a.meets(b)

  // The spot is within the bounds of both links.
  lies_between(a.from.x, a.to.x, s, whole)
  lies_between(a.from.y, a.to.y, s, whole)
  lies_between(b.from.x, b.to.x, t, whole)
  lies_between(b.from.y, b.to.y, t, whole)

  // The spot is in line with each link, so the other's ends can't both be on one side of it.
  prove a.side(b.from) * (whole - t) + a.side(b.to) * t == 0
  prove b.side(a.from) * (whole - s) + b.side(a.to) * s == 0

  balanced_signs(a.side(b.from), a.side(b.to), t, whole)
  balanced_signs(b.side(a.from), b.side(a.to), s, whole)
}

proof fn balanced_signs(first: Int, second: Int, share: Int, whole: Int) {
  require whole > 0, 0 <= share <= whole, first * (whole - share) + second * share == 0
  claim (first <= 0 and second >= 0) or (first >= 0 and second <= 0)
}

proof fn lies_between(from: Int, to: Int, share: Int, whole: Int) {
  require 0 <= share <= whole
  claim min(from, to) * whole <= from * (whole - share) + to * share <= max(from, to) * whole
}
