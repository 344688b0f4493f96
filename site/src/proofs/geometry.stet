// What the margin needs of geometry, to show that it has no gap.
part of geometry

pub proof fn a_way_out_meets_a_side(bounds: Bounds, link: Link) {
  require bounds.has(link.from), not bounds.has(link.to)

  spec sides = bounds.sides()
  claim link.meets(sides[0]) or link.meets(sides[1]) or link.meets(sides[2]) or link.meets(sides[3])

  spec across = link.to.x - link.from.x
  spec down = link.to.y - link.from.y
  spec left = link.from.x - bounds.left
  spec right = bounds.right - link.from.x
  spec above = link.from.y - bounds.top
  spec below = bounds.bottom - link.from.y
  toward_a_corner(-across, -down, left, above, link.side(sides[0].from))
  toward_a_corner(across, -down, right, above, -link.side(sides[1].from))
  toward_a_corner(across, down, right, below, link.side(sides[2].from))
  toward_a_corner(-across, down, left, below, -link.side(sides[3].from))

  // Of the sides that the link goes beyond, it cuts the one that it reaches first.
  cutting_is_meeting(link, sides[0])
  cutting_is_meeting(link, sides[1])
  cutting_is_meeting(link, sides[2])
  cutting_is_meeting(link, sides[3])
}

// A level or upright wall can be parted in two, and whatever met it meets one of the parts.
pub proof fn a_parted_wall_has_no_gap(link: Link, from: Point, joint: Point, to: Point) {
  require from.x == joint.x == to.x or from.y == joint.y == to.y
  require link.meets(Link { from, to })
  claim link.meets(Link { from, to: joint }) or link.meets(Link { from: joint, to })

  cutting_is_meeting(link, Link { from, to: joint })
  cutting_is_meeting(link, Link { from: joint, to })
}

spec fn cuts_level(link: Link, wall: Link) -> Bool {
  wall.from.y == wall.to.y
    and link.bounds().top <= wall.from.y <= link.bounds().bottom
    and link.from.y != link.to.y
    and link.separates(wall)
}

spec fn cuts_upright(link: Link, wall: Link) -> Bool {
  wall.from.x == wall.to.x
    and link.bounds().left <= wall.from.x <= link.bounds().right
    and link.from.x != link.to.x
    and link.separates(wall)
}

proof fn cutting_is_meeting(link: Link, wall: Link) {
  claim if cuts_level(link, wall) { link.meets(wall) }
  claim if cuts_upright(link, wall) { link.meets(wall) }

  // If their bounds were apart, both ends of the wall would be on the same side of the link.
  off_to_one_side(link, wall.from)
  off_to_one_side(link, wall.to)
}

// A point that's level with a link and beyond its bounds is on a side that's known, and so is one
// that's straight above or below it.
proof fn off_to_one_side(link: Link, point: Point) {
  spec bounds = link.bounds()
  claim if bounds.top <= point.y <= bounds.bottom and link.from.y != link.to.y {
    (if point.x < bounds.left {
      link.side(point) != 0 and (link.side(point) > 0) == (link.to.y > link.from.y)
    })
      and (if point.x > bounds.right {
        link.side(point) != 0 and (link.side(point) < 0) == (link.to.y > link.from.y)
      })
  }

  claim if bounds.left <= point.x <= bounds.right and link.from.x != link.to.x {
    (if point.y < bounds.top {
      link.side(point) != 0 and (link.side(point) < 0) == (link.to.x > link.from.x)
    })
      and (if point.y > bounds.bottom {
        link.side(point) != 0 and (link.side(point) > 0) == (link.to.x > link.from.x)
      })
  }
}

// A link goes `x` and `y` toward a corner, and `lean` says which of its two sides it reaches first.
proof fn toward_a_corner(x: Int, y: Int, corner_x: Int, corner_y: Int, lean: Int) {
  require corner_x > 0, corner_y > 0, lean == x * corner_y - y * corner_x
  claim if y >= corner_y and lean >= 0 { x >= corner_x }
  claim if x >= corner_x and lean <= 0 { y >= corner_y }
  claim if x >= 0 and y <= 0 { lean >= 0 }
  claim if x <= 0 and y >= 0 { lean <= 0 }
}
