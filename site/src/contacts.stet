// How loops shoulder each other aside, and lean on dry ink and the margin.
import ./geometry { Link }
import ./grid { Grid, cell_size }
import ./springs { Bead }
import ./vector { Vector }

// Strands begin to push each other at this distance, and push far harder at half of it.
const spacing = 215.0
const margin_spacing = 130.0
const softness = 0.012
const hardness = 0.12

// To the beads, dry ink and the margin are rows of posts. `panel` says which part of the margin.
data Post { at: Vector, spacing: F64, panel: Size? }

pub type Fence { posts: List<Post>, grid: Grid, pub readonly panels: List<Link> }
  claim @grid.size() == @posts.size
  claim every post in @posts { post.is_within(@panels.size) }

fn Post.is_within(self, panel_count: Size) -> Bool {
  if @panel is some(panel) { panel < panel_count } else { true }
}

pub fn Fence.new(dry_ink: [Link], panels: [Link]) -> Fence {
  claim result.panels == panels

  var fence = Fence { posts: [], grid: Grid(), panels }
  for link in dry_ink { fence.add_posts(link, spacing, none) }
  for panel, link in panels { fence.add_posts(link, margin_spacing, panel) }
  fence
}

fn Fence.add_posts(edit self, link: Link, distance: F64, panel: Size?) {
  proved require if panel is some(number) { number < @panels.size }

  (from, to) = (Vector.of(link.from), Vector.of(link.to))
  count = (from.distance(to) / 60.0).round().to_int_clamped(1, 1000)
  for i in 0..count {
    at = from.toward(to, (F64(i) + 0.5) / F64(count))
    @posts.push(Post { at, spacing: distance, panel })
    @grid.add(at)
  }
}

data Pair { bead: Size, other: Size, spacing: F64 }
data Lean { bead: Size, post: Post }

// The things that are close enough to touch during one tick.
pub type Contacts {
  pairs: List<Pair>,
  leans: List<Lean>,
  pub readonly bead_count: Size,
  pub readonly panel_count: Size,
}
  claim every pair in @pairs { pair.other < pair.bead < @bead_count }
  claim every lean in @leans {
    lean.bead < @bead_count and lean.post.is_within(@panel_count)
  }

pub fn Contacts.find(beads: [Bead], fence: Fence) -> Contacts {
  Contacts {
    pairs: find_pairs(beads),
    leans: find_leans(beads, fence),
    bead_count: beads.size,
    panel_count: fence.panels.size,
  }
}

fn find_pairs(beads: [Bead]) -> List<Pair> {
  var pairs = List<Pair>(), grid = Grid(), distances_along = List<F64>(), along = 0.0
  for i, bead in beads {
    grid.each_near(bead.at, other => {
      if other + 1 == i or bead.at.distance(beads[other].at) > cell_size { return }

      // A scribble can have thousands of these pairs, and neither bead can move.
      if bead.is_fixed and beads[other].is_fixed { return }

      // Beads that are close along the ribbon push only when it's bent double.
      wanted = min(spacing, 0.75 * (along - distances_along[other]))
      pairs.push(Pair { bead: i, other, spacing: as_written(wanted, bead.home, beads[other].home) })
    })

    grid.add(bead.at)
    distances_along.push(along)
    along += bead.rest
  }

  pairs
}

fn find_leans(beads: [Bead], fence: Fence) -> List<Lean> {
  var leans = List<Lean>()
  for i, bead in beads {
    fence.grid.each_near(bead.at, number => {
      post = fence.posts[number]
      if bead.at.distance(post.at) > cell_size { return }
      leans.push(Lean {
        bead: i,
        post: Post { ..post, spacing: as_written(post.spacing, bead.home, post.at) },
      })
    })
  }

  leans
}

// Parts of a letter that were written close together are content to stay so.
fn as_written(wanted: F64, home: Vector?, other_home: Vector?) -> F64 {
  if home is some(first) and other_home is some(second) {
    min(wanted, first.distance(second))
  } else {
    wanted
  }
}

// This also adds each push on the margin to the load of its panel.
pub fn Contacts.add_forces(self, edit beads: [Bead], edit loads: [F64]) {
  proved require beads.size == @bead_count, loads.size == @panel_count

  for pair in @pairs {
    apart = beads[pair.bead].at - beads[pair.other].at
    if apart.dot(apart) >= pair.spacing * pair.spacing { continue }
    push = repulsion(apart, pair.spacing)
    beads[pair.bead].force += push
    beads[pair.other].force -= push
  }

  for lean in @leans {
    apart = beads[lean.bead].at - lean.post.at
    if apart.dot(apart) >= lean.post.spacing * lean.post.spacing { continue }
    push = repulsion(apart, lean.post.spacing)
    beads[lean.bead].force += push
    if lean.post.panel is some(panel) { loads[panel] += push.length() }
  }
}

fn repulsion(apart: Vector, wanted: F64) -> Vector {
  distance = max(apart.length(), 1.0)
  apart
    * (((wanted - distance) * softness + max(wanted / 2.0 - distance, 0.0) * hardness) / distance)
}
