// Ink that has set is kept as one list of links, stroke after stroke. Each stroke begins with a
// link of no length. So even a dot has a link, and a stroke has as many links as points.
import ./geometry { Link, Point, links_of }

// The link that begins a stroke.
pub fn dot(at: Point) -> Link { Link { from: at, to: at } }

pub fn links_for(stroke: [Point]) -> List<Link> { [dot(stroke[0])] + links_of(stroke) }

pub fn strokes_in(ink: [Link]) -> List<List<Point>> {
  var strokes = List<List<Point>>()
  for link in ink {
    if link == dot(link.to) { strokes.push([]) }
    strokes[strokes.size - 1].push(link.to)
  }

  strokes
}
