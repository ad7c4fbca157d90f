// Finds the nearest triangle in each cell of a grid.
import ./geometry { Vec3 }

// A triangle as it's seen, with its corners from top to bottom. A larger z is nearer.
pub type Facet { top: Vec3, middle: Vec3, bottom: Vec3 }

pub fn Facet.new(a: Vec3, b: Vec3, c: Vec3) -> Facet {
  var top = a, middle = b, bottom = c
  if middle.y < top.y { swap(edit top, edit middle) }
  if bottom.y < middle.y { swap(edit middle, edit bottom) }
  if middle.y < top.y { swap(edit top, edit middle) }
  Facet { top, middle, bottom }
}

// Some rows of cells. Each belongs to the facet that's nearest at its middle.
pub type Band { width: Size, rows: Size, nearness: List<F64>, owners: List<i32> }

const nobody: i32 = -1

pub fn Band.new(facets: [Facet], width: Size, first_row: Size, rows: Size) -> Band {
  var band = Band {
    width,
    rows,
    nearness: List.filled(width * rows, -F64.infinity()),
    owners: List.filled(width * rows, nobody),
  }

  for index, facet in facets {
    if facet.bottom.y < F64(first_row) or facet.top.y > F64(first_row + rows) { continue }
    band.draw(facet, i32(index), first_row)
  }

  band
}

// Returns the index of the nearest facet.
pub fn Band.owner(self, column: Int, row: Int) -> Int? {
  owner = @owners[row * @width + column]
  if owner == nobody { none } else { Int(owner) }
}

// This is minus infinity where there's no facet.
pub fn Band.nearness_at(self, column: Int, row: Int) -> F64 { @nearness[row * @width + column] }

fn first_cell_from(position: F64, low: Int, high: Int) -> Int {
  require low <= high

  (position - 0.5).ceil().to_int_clamped(low, high)
}

// Two facets that share an edge get the very same numbers here, so no crack opens between them.
fn crossing(upper: Vec3, lower: Vec3, y: F64) -> Vec3 {
  upper + (lower - upper).scale((y - upper.y) / (lower.y - upper.y))
}

fn Band.draw(edit self, facet: Facet, owner: i32, first_row: Int) {
  Facet { top, middle, bottom } = facet
  start_row = first_cell_from(top.y, first_row, first_row + @rows)
  end_row = first_cell_from(bottom.y, first_row, first_row + @rows)
  for row in start_row..end_row {
    y = F64(row) + 0.5
    long = crossing(top, bottom, y)
    short = if y < middle.y { crossing(top, middle, y) } else { crossing(middle, bottom, y) }
    (left, right) = if long.x < short.x { (long, short) } else { (short, long) }
    slope = (right.z - left.z) / (right.x - left.x)
    offset = (row - first_row) * @width
    for column in first_cell_from(left.x, 0, @width)..first_cell_from(right.x, 0, @width) {
      nearness = left.z + slope * (F64(column) + 0.5 - left.x)
      if nearness > @nearness[offset + column] {
        @nearness[offset + column] = nearness
        @owners[offset + column] = owner
      }
    }
  }
}
