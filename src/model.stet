// Builds the whole book out of triangles, for one pose.
import math { pi }
import vectors { vec2, vec3 }
import ./binding { Side }
import ./book { Stock }
import ./curl { Leaf, Vec3 }
import ./motion { Pose }
import ./spine { Root, Spine, Vec2, forward, overhang, upward }

// The thickness of a cover. The table lies this far below 0.
pub const board = 2.5

// A cover's artwork stands this far off its cloth, so that the cloth can't show through.
const glue = 0.02

const cone_columns = 32
const cone_rows = 16
const max_sheets_for_whole_facet = 256
const stack_layers = 4
const spiral_layers = 16
const joint_facets = 6

pub type Finish = print(leaf: Int) | edges | cloth

// On print, `place` is measured along the paper from the spine, and up from the foot. On edges, its
// x counts the sheets from the back of the book.
pub data Corner { position: Vec3, normal: Vec3, place: Vec2 }

// On print, the corners run counterclockwise as seen from the recto.
pub data Triangle { corners: [Corner; 3], finish: Finish }

pub fn Triangle.normal(self) -> Vec3 {
  [a, b, c] = @corners
  (b.position - a.position).cross(c.position - a.position)
}

pub fn Triangle.projected(self, project: fn(Vec3) -> Vec3) -> [Vec3; 3] {
  [a, b, c] = @corners
  [project(a.position), project(b.position), project(c.position)]
}

pub fn Triangle.side_seen_from(self, eye: Vec3) -> Side {
  if @normal().dot(eye - @corners[0].position) > 0.0 { :recto } else { :verso }
}

// The spine is at a recto's left and at a verso's right, so x has to run the other way on a verso.
pub fn artwork_point(place: Vec2, side: Side, stock: Stock) -> Vec2 {
  vec2(if side is :recto { place.x } else { stock.width - place.x }, stock.height - place.y)
}

type Builder { pose: Pose, stock: Stock, spine: Spine, triangles: List<Triangle> = [] }

pub fn build(pose: Pose, stock: Stock) -> List<Triangle> {
  var builder = Builder { pose, stock, spine: Spine(pose, stock) }
  builder.add_case()

  // Only the top sheet of each stack can be seen.
  sheets = pose.binding.sheets()
  top_left = min(pose.left - 1, sheets)
  top_right = max(pose.left + pose.air.size, 1)
  for sheet in max(top_left, 1)..=min(top_right, sheets) { builder.add_sheet(sheet) }
  if top_left >= 1 {
    builder.add_stack(F64(sheets), F64(sheets - top_left) + 0.5, builder.spine.left_rest)
  }

  if top_right <= sheets {
    builder.add_stack(0.0, F64(sheets - top_right) + 0.5, builder.spine.right_rest)
  }

  builder.triangles
}

fn Builder.leaf(self, leaf: Int) -> Leaf { Leaf(@pose, @stock, @spine, leaf) }

fn Builder.add_grid(
  edit self,
  finish: Finish,
  columns: Int,
  rows: Int,
  at: fn(Int, Int) -> Corner,
) {
  var below = List.filled_by(columns + 1, column => at(column, 0))
  for row in 1..=rows {
    above = List.filled_by(columns + 1, column => at(column, row))
    for i in 0..columns {
      @triangles.push(Triangle { corners: [below[i], below[i + 1], above[i + 1]], finish })
      @triangles.push(Triangle { corners: [below[i], above[i + 1], above[i]], finish })
    }

    below = above
  }
}

// The distances from the spine at which a sheet is divided. A thicker book needs more of them on
// the root, or a facet would cut through the sheet below.
fn Builder.stations(self, root: Root, beyond_root: Int) -> List<F64> {
  on_root = 8 + @pose.binding.sheets().isqrt()
  arc = min(root.length(), @stock.width)
  List.filled_by(on_root, i => arc * F64(i) / F64(on_root))
    + List.filled_by(beyond_root + 1, i => arc + (@stock.width - arc) * F64(i) / F64(beyond_root))
}

// An upright sheet leaves its root a hair from its neighbor. In a long book that one curves away so
// slowly that the cone's first facet would cut through it, so that facet is halved a few times.
fn Builder.curled_stations(self, root: Root) -> List<F64> {
  var stations = @stations(root, cone_columns), sheets = @pose.binding.sheets()
  first = stations.size - cone_columns
  while sheets > max_sheets_for_whole_facet {
    stations.insert(first, (stations[first - 1] + stations[first]) / 2.0)
    sheets /= 4
  }

  stations
}

fn Builder.add_sheet(edit self, sheet: Int) {
  leaf = @leaf(sheet)
  if leaf.is_curled() {
    @add_print(sheet, leaf, @curled_stations(leaf.root), cone_rows, 0.0)
  } else {
    @add_print(sheet, leaf, @stations(leaf.root, 1), 1, 0.0)
  }
}

// `lift` moves the surface toward the recto.
fn Builder.add_print(edit self, number: Int, leaf: Leaf, stations: [F64], rows: Int, lift: F64) {
  height = @stock.height
  @add_grid(:print(number), stations.size - 1, rows, (column, row) => {
    place = vec2(stations[column], height * F64(row) / F64(rows))
    spot = leaf.at(place.x, place.y)
    Corner { position: spot.position + spot.normal.scale(lift), normal: spot.normal, place }
  })
}

fn in_space(point: Vec2, y: F64) -> Vec3 { vec3(point.x, y, point.y) }

// The shares of a stack's depth at which it's divided. Its fore edge is straight, as far as the
// sheets get all the way around the hinge. Those above end in a spiral, which takes more layers.
fn layer_shares(depth: F64, width: F64, wrap_angle: F64) -> List<F64> {
  even = List.filled_by(stack_layers + 1, i => F64(i) / F64(stack_layers))
  spiral = List.filled_by(spiral_layers, i => {
    width / (wrap_angle * F64(i + 1) / F64(spiral_layers)) / depth
  })

  (even + spiral.filter(share => share < 1.0)).sorted_by(share => share)
}

// Adds the cut edges of a stack, whose bottom and top are counted in sheets from the back.
fn Builder.add_stack(edit self, bottom: F64, top: F64, heading: F64) {
  depth = (top - bottom).abs() * @stock.thickness
  shares = layer_shares(depth, @stock.width, (heading - @spine.tilt).abs())
  levels = shares.map(share => bottom + (top - bottom) * share)
  rows = levels.size - 1
  roots = levels.map(level => @spine.root(level * @stock.thickness, heading))
  layers = roots.map(root => @stations(root, 1).map(out => root.point_at(out)))
  last = layers[0].size - 1
  height = @stock.height
  for (y, facing) in [(0.0, -1.0), (height, 1.0)] {
    @add_grid(:edges, last, rows, (column, layer) => Corner {
      position: in_space(layers[layer][column], y),
      normal: vec3(0.0, facing, 0.0),
      place: vec2(levels[layer], 0.0),
    })
  }

  slope = (layers[rows][last] - layers[0][last]).perpendicular().normalize_or_zero()
  @add_grid(:edges, 1, rows, (end, layer) => Corner {
    position: in_space(layers[layer][last], height * F64(end)),
    normal: in_space(slope, 0.0),
    place: vec2(levels[layer], 0.0),
  })
}

// Adds the two covers, and the cloth back that joins them.
fn Builder.add_case(edit self) {
  front = @add_cover(0, 1.0)
  back = @add_cover(@pose.binding.leaves() - 1, -1.0)
  outward = @spine.tilt + pi
  outline = [@spine.left_hinge]
    + joint(@spine.left_hinge, front + pi / 2.0, outward)
    + joint(@spine.right_hinge, outward, back + 1.5 * pi)
    + [@spine.right_hinge]
  @add_cloth(outline, @spine.left_hinge.mix(@spine.right_hinge, 0.5))
}

// `outside` is 1 if the recto is the outside, and otherwise -1. Returns the cover's heading.
fn Builder.add_cover(edit self, number: Int, outside: F64) -> F64 {
  leaf = @leaf(number)
  for depth in [0.0, board] {
    @add_print(number, leaf, [0.0, @stock.width], 1, outside * depth)
  }

  (hinge, tip) = (leaf.root.point_at(0.0), leaf.root.point_at(@stock.width + overhang))
  outward = upward(leaf.root.end).scale(outside)
  (inner, outer) = (outward.scale(glue), outward.scale(board - glue))
  @add_cloth([hinge + inner, tip + inner, tip + outer, hinge + outer], hinge + inner)
  leaf.root.end
}

// The cloth is rounded where it goes around a hinge, and mitered where it's folded into one.
fn joint(hinge: Vec2, from: F64, to: F64) -> List<Vec2> {
  if to <= from { return [hinge + forward((from + to) / 2.0).scale(board)] }
  List.filled_by(joint_facets + 1, i => {
    hinge + forward(from + (to - from) * F64(i) / F64(joint_facets)).scale(board)
  })
}

// Draws an outline out from the foot to the head. All of it has to be in sight of `center`.
fn Builder.add_cloth(edit self, outline: [Vec2], center: Vec2) {
  ends = [-overhang, @stock.height + overhang]
  place = vec2(0.0, 0.0)
  for i, a in outline {
    b = outline[(i + 1) % outline.size]
    normal = in_space((b - a).perpendicular().normalize_or_zero(), 0.0)
    @add_grid(:cloth, 1, 1, (column, row) => Corner {
      position: in_space([a, b][column], ends[row]),
      normal,
      place,
    })

    for y in ends {
      hub = Corner { position: in_space(center, y), normal: vec3(0.0, 1.0, 0.0), place }
      start = Corner { ..hub, position: in_space(a, y) }
      end = Corner { ..hub, position: in_space(b, y) }
      @triangles.push(Triangle { corners: [hub, start, end], finish: :cloth })
    }
  }
}
