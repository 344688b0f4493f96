// Finds the spots that are near a place, without looking at the rest.
import ./vector { Vector }

// Every spot within this distance is found, along with some that are further.
pub const cell_size = 240.0

// The grid wraps around, so distant cells may share a list.
const columns = 64

type Slot = Int where -1 <= it

// Each cell has a chain of spots, which begins at `first` and goes on through `next` until -1.
pub type Grid { first: List<Slot>, next: List<Slot> }
  claim @first.size == columns * columns
  claim every slot in @first { slot < @next.size }
  claim every slot in @next { slot < @next.size }

pub fn Grid.size(self) -> Size { @next.size }

pub fn Grid.new() -> Grid {
  Grid { first: List.filled(columns * columns, Slot(-1)), next: [] }
}

// Spots are numbered from zero, in the order that they're added.
pub fn Grid.add(edit self, spot: Vector) {
  cell = band(spot.y) % columns * columns + band(spot.x) % columns
  @next.push(@first[cell])
  @first[cell] = @next.size - 1
}

pub fn Grid.each_near(self, spot: Vector, visit: fn(Size)) {
  (column, row) = (band(spot.x), band(spot.y))
  for y in row - 1..=row + 1 {
    for x in column - 1..=column + 1 {
      var found = @first[y % columns * columns + x % columns]
      while found >= 0 {
        visit(found)
        found = @next[found]
      }
    }
  }
}

fn band(coordinate: F64) -> Int { (coordinate / cell_size + 500.0).to_int_clamped(1, 1000) }
