// The ruled margin, which holds the flourish in until the load on it is too much.
import ./geometry { Bounds, Link, Point, links_of }

pub const panel_length = 400

// A tear takes out the panels whose middles are this near to that of the one that gave way.
pub const tear_reach = 900

// How hard the ink presses on one panel.
pub type Load = Int where 0 <= it <= 1_000_000

// `strength` is the average load that the panels can bear.
pub type Margin { pub readonly panels: List<Link>, pub readonly strength: Load }

pub fn Margin.around(bounds: Bounds, strength: Load) -> Margin {
  corners = [
    Point { x: bounds.left, y: bounds.top },
    Point { x: bounds.right, y: bounds.top },
    Point { x: bounds.right, y: bounds.bottom },
    Point { x: bounds.left, y: bounds.bottom },
    Point { x: bounds.left, y: bounds.top },
  ]

  Margin { panels: links_of(corners).flat_map(side => panels_along(side)), strength }
}

fn panels_along(side: Link) -> List<Link> {
  (across, down) = (Int(side.to.x) - side.from.x, Int(side.to.y) - side.from.y)
  count = max((across.abs() + down.abs()) / panel_length, 1)
  links_of(List.filled_by(count + 1, i => Point {
    x: side.from.x + across * i / count,
    y: side.from.y + down * i / count,
  }))
}

// Takes a load for each panel. If that's more than the margin can hold, it tears, and this returns
// the panel that gave way.
pub fn Margin.bear(edit self, loads: [Load]) -> Link? {
  require loads.size == @panels.size
  claim @strength == old @strength
  claim (result is none) == (loads.sum() <= @strength * loads.size)
  claim if result is none { @panels == old @panels }
  claim if result is some(torn) { is_pressed_hardest(torn, old @panels, loads) }
  claim if result is some(torn) { not @panels.has(torn) }

  // It never tears while every panel has a load that it could bear.
  claim if every load in loads { load <= @strength } { result is none }
  claim if result is some(torn) {
    @panels == (old @panels).filter(panel => not is_beside(panel, torn))
  }

  if loads.sum(load => Int(load)) <= @strength * loads.size { return none }
  var hardest = 0
  for at, load in loads {
    if load > loads[hardest] { hardest = at }
  }

  torn = @panels[hardest]
  @panels.retain(panel => not is_beside(panel, torn))
  torn
}

pub spec fn is_pressed_hardest(panel: Link, panels: [Link], loads: [Load]) -> Bool {
  any at in 0..min(panels.size, loads.size) {
    panels[at] == panel and every load in loads { load <= loads[at] }
  }
}

pub fn is_beside(panel: Link, torn: Link) -> Bool {
  panel.middle().squared_distance(torn.middle()) <= tear_reach * tear_reach
}
