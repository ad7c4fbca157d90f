// Upright boxes on a page, and a tree that finds those near a place without trying them all.
import vectors { vec2 }
import ./geometry { Vec2 }

pub data Bounds { low: Vec2, high: Vec2 }

pub fn Bounds.around(points: [Vec2], margin: F64 = 0.0) -> Bounds {
  var low = points[0], high = points[0]
  for point in points { (low, high) = (low.min(point), high.max(point)) }
  Bounds { low: low - vec2(margin, margin), high: high + vec2(margin, margin) }
}

pub fn Bounds.middle(self) -> Vec2 { (@low + @high).scale(0.5) }

pub fn Bounds.touches(self, other: Bounds) -> Bool {
  @low.x <= other.high.x
    and other.low.x <= @high.x
    and @low.y <= other.high.y
    and other.low.y <= @high.y
}

pub fn Bounds.holds(self, other: Bounds) -> Bool {
  @low.x <= other.low.x
    and other.high.x <= @high.x
    and @low.y <= other.low.y
    and other.high.y <= @high.y
}

fn Bounds.joined(self, other: Bounds) -> Bounds {
  Bounds { low: @low.min(other.low), high: @high.max(other.high) }
}

const branches = 4

// The first level has the boxes themselves. Each box of the next is around `branches` of those in a
// row, and so on, so it's quick only if boxes that are neighbors in the list are near each other.
pub type Tree { levels: List<List<Bounds>> }

pub fn Tree.new(take boxes: List<Bounds>) -> Tree {
  var levels: List<List<Bounds>> = [boxes]
  while levels[levels.size - 1].size > branches {
    above = levels[levels.size - 1].chunks(branches).map(group => {
      var whole = group[0]
      for box in group { whole = whole.joined(box) }
      whole
    })

    levels.push(above)
  }

  Tree { levels }
}

// Either one box that's near the query, or any number that all lie to the same side of it.
pub data Run { first: Int, end: Int, is_near: Bool }

// The next box to try is number `at` of its level, and is around `span` of the first level's.
pub type Runs { tree: read Tree, query: Bounds, level: Int, at: Int = 0, span: Int }

// Goes through all the boxes in order, to find those that are near the query.
pub inline fn Tree.runs(self, query: Bounds) -> Runs {
  level = @levels.size - 1
  Runs { tree: self, query, level, span: branches.pow(level) }
}

pub Runs is Iterator {
  inline fn next(edit self) -> Run? {
    levels = @tree.levels
    if @at * @span >= levels[0].size { return none }
    var is_near = levels[@level][@at].touches(@query)
    while is_near and @level > 0 {
      (@level, @at, @span) = (@level - 1, @at * branches, @span / branches)
      is_near = levels[@level][@at].touches(@query)
    }

    run = Run { first: @at * @span, end: min((@at + 1) * @span, levels[0].size), is_near }
    @at += 1
    while @level < levels.size - 1 and @at % branches == 0 {
      (@level, @at, @span) = (@level + 1, @at / branches, @span * branches)
    }

    run
  }
}

// How far its middle is along a Z curve over the page. Sorting by this keeps near boxes together.
pub fn Bounds.z_order(self, page: Vec2) -> Int {
  cell = @middle().scale(4096.0 / max(page.x, page.y))
  (x, y) = (cell.x.to_int_clamped(0, 4095), cell.y.to_int_clamped(0, 4095))
  var order = 0
  for bit in reverse 0..12 { order = 4 * order + 2 * ((y >> bit) & 1) + ((x >> bit) & 1) }
  order
}
