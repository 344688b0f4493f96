// The ruled margin, which holds the flourish in until the load on it is too much.
import ./geometry { Bounds, Link, Point, farthest, links_of }

pub const panel_length = 400

const most_panels_per_side = 2 * farthest / panel_length

// A tear takes out the panels whose middles are this near to that of the one that gave way.
pub const tear_reach = 900

// How hard the ink presses on one panel.
pub type Load = Int where 0 <= it <= 1_000_000

pub type Margin {
  pub readonly bounds: Bounds,
  pub readonly panels: List<Link>,
  pub readonly strength: Load,  // The average load that the panels can bear.
  pub readonly is_whole: Bool = true,
}
  claim @panels.size <= 4 * most_panels_per_side
  claim if @is_whole { encloses(@panels, @bounds) }

// There's no way out but through a panel.
pub spec fn encloses(panels: [Link], bounds: Bounds) -> Bool {
  every link: Link {
    if bounds.has(link.from) and not bounds.has(link.to) { meets_any(link, panels) }
  }
}

pub spec fn meets_any(link: Link, panels: [Link]) -> Bool {
  any panel in panels { link.meets(panel) }
}

pub fn Margin.around(bounds: Bounds, strength: Load) -> Margin {
  claim result.bounds == bounds and result.strength == strength and result.is_whole

  [top, right, bottom, left] = bounds.sides()
  panels = panels_along(top) + panels_along(right) + panels_along(bottom) + panels_along(left)
  prove every link: Link {
    if bounds.has(link.from) and not bounds.has(link.to) { meets_any(link, panels) }
  } by {
    geometry.a_way_out_meets_a_side(bounds, link)
  }

  Margin { bounds, panels, strength }
}

fn panels_along(side: Link) -> List<Link> {
  require side.from.x == side.to.x or side.from.y == side.to.y
  claim every link: Link {
    if link.meets(side) { meets_any(link, result) }
  }

  (across, down) = (Int(side.to.x) - side.from.x, Int(side.to.y) - side.from.y)
  count = max((across.abs() + down.abs()) / panel_length, 1)
  joints = List.filled_by(count + 1, i => Point {
    x: side.from.x + across * i / count,
    y: side.from.y + down * i / count,
  })

  prove joints[0] == side.from and joints[count] == side.to
  prove every link: Link {
    if link.meets(side) { meets_any(link, links_of(joints)) }
  } by {
    a_row_has_no_gap(link, joints, count)
  }

  links_of(joints)
}

proof fn a_row_has_no_gap(link: Link, joints: [Point], last: Int) {
  require 0 < last < joints.size
  require (every joint in joints { joint.x == joints[0].x })
    or (every joint in joints { joint.y == joints[0].y })
  require link.meets(Link { from: joints[0], to: joints[last] })
  claim meets_any(link, links_of(joints))

  spec panel = links_of(joints)[last - 1]
  if link.meets(panel) { return }
  geometry.a_parted_wall_has_no_gap(link, joints[0], joints[last - 1], joints[last])
  a_row_has_no_gap(link, joints, last - 1)
}

// Takes a load for each panel. If that's more than the margin can hold, it tears, and this returns
// the panel that gave way.
pub fn Margin.bear(edit self, loads: [Load]) -> Link? {
  require loads.size == @panels.size
  claim @strength == old @strength and @bounds == old @bounds
  claim @is_whole == (old @is_whole and result is none)
  claim (result is none) == (loads.sum() <= @strength * loads.size)
  claim if result is none { @panels == old @panels }
  claim if result is some(torn) { is_pressed_hardest(torn, old @panels, loads) }
  claim if result is some(torn) { not @panels.has(torn) }

  // It never tears while every panel has a load that it could bear.
  claim if every load in loads { load <= @strength } { result is none }
  claim if result is some(torn) {
    @panels == (old @panels).filter(panel => not is_beside(panel, torn))
  }

  if loads.sum(load => Int(load)) <= @strength * loads.size { return none }
  var hardest = 0
  for at, load in loads {
    if load > loads[hardest] { hardest = at }
  }

  torn = @panels[hardest]
  @is_whole = false
  @panels.retain(panel => not is_beside(panel, torn))
  torn
}

pub spec fn is_pressed_hardest(panel: Link, panels: [Link], loads: [Load]) -> Bool {
  any at in 0..min(panels.size, loads.size) {
    panels[at] == panel and every load in loads { load <= loads[at] }
  }
}

pub fn is_beside(panel: Link, torn: Link) -> Bool {
  panel.middle().squared_distance(torn.middle()) <= tear_reach * tear_reach
}
