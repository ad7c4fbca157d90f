// Builds the whole book out of triangles, for one pose.
import vectors { vec2, vec3 }
import ./binding { Side }
import ./book { Stock, overhang }
import ./casing { Cloth, Cover }
import ./curl { Leaf }
import ./geometry { Vec2, Vec3 }
import ./motion { Pose }
import ./spine { Spine, forward }

// A lining is this much of the inner edge of its cover's artwork, drawn out across the spine.
const lining_strip = 0.02

const min_arc_columns = 8
const cone_columns = 32
const cone_rows = 16
const stack_layers = 4
const spiral_layers = 16

// What a triangle is part of.
pub type Finish =
  | print(leaf: Int)    // a sheet, or the artwork on one side of a cover
  | lining(cover: Int)  // the spine, between a cover with no sheets on it and the seam
  | edges               // the cut edges of a stack
  | cloth

pub data Corner {
  position: Vec3,
  normal: Vec3,

  // On print or a lining, where it is on the leaf: out from the spine, and up from the foot.
  place: Vec2 = vec2(0.0, 0.0),

  // On edges, how many sheets lie between it and the back cover.
  sheets_from_back: F64 = 0.0,
}

// On print, the corners run counterclockwise as seen from the recto.
pub data Triangle { corners: [Corner; 3], finish: Finish }

pub fn Triangle.normal(self) -> Vec3 {
  [a, b, c] = @corners
  (b.position - a.position).cross(c.position - a.position)
}

pub fn Triangle.projected(self, project: fn(Vec3) -> Vec3) -> [Vec3; 3] {
  [a, b, c] = @corners
  [project(a.position), project(b.position), project(c.position)]
}

pub fn Triangle.side_seen_from(self, eye: Vec3) -> Side {
  if @normal().dot(eye - @corners[0].position) > 0.0 { :recto } else { :verso }
}

// The spine is at a recto's left and at a verso's right, so x has to run the other way on a verso.
pub fn artwork_point(place: Vec2, side: Side, stock: Stock) -> Vec2 {
  vec2(if side is :recto { place.x } else { stock.width - place.x }, stock.height - place.y)
}

type Builder { pose: Pose, stock: Stock, spine: Spine, triangles: List<Triangle> = [] }

pub fn build(pose: Pose, stock: Stock) -> List<Triangle> {
  var builder = Builder { pose, stock, spine: Spine(pose, stock) }
  builder.add_case()

  // Only the top sheet of each stack can be seen.
  sheets = pose.binding.sheets()
  top_left = min(pose.left - 1, sheets)
  top_right = max(pose.left + pose.air.size, 1)
  for sheet in max(top_left, 1)..=min(top_right, sheets) { builder.add_sheet(sheet) }
  spine = builder.spine
  if top_left >= 1 {
    builder.add_stack(spine.thickness, spine.left_rest)
  } else {
    builder.add_lining(0, spine.thickness)
  }

  if top_right <= sheets {
    builder.add_stack(0.0, spine.right_rest)
  } else {
    builder.add_lining(sheets + 1, 0.0)
  }

  builder.triangles
}

fn Builder.leaf(self, leaf: Int) -> Leaf { Leaf(@pose, @stock, @spine, leaf) }

fn Builder.add_grid(
  edit self,
  finish: Finish,
  columns: Int,
  rows: Int,
  at: fn(Int, Int) -> Corner,
) {
  var below = List.filled_by(columns + 1, column => at(column, 0))
  for row in 1..=rows {
    above = List.filled_by(columns + 1, column => at(column, row))
    for i in 0..columns {
      @triangles.push(Triangle { corners: [below[i], below[i + 1], above[i + 1]], finish })
      @triangles.push(Triangle { corners: [below[i], above[i + 1], above[i]], finish })
    }

    below = above
  }
}

// A thin book needs just enough columns for its roots to look round. In a thick one, a flat facet
// also mustn't dip into the sheet below. The dip grows with the arc's radius, and so with the count
// of sheets, but it shrinks with the square of the count of columns.
fn Builder.arc_columns(self) -> Int { min_arc_columns + @pose.binding.sheets().isqrt() }

// The distances from the spine at which paper is divided: finely as far as `arc`, and then into
// `beyond` more columns.
fn Builder.stations(self, arc: F64, beyond: Int) -> List<F64> {
  on_arc = @arc_columns()
  end = min(arc, @stock.width)
  List.filled_by(on_arc, i => end * F64(i) / F64(on_arc))
    + List.filled_by(beyond + 1, i => end + (@stock.width - end) * F64(i) / F64(beyond))
}

// The sheets leave the seam a hair apart. They're all divided alike there, or a facet of one would
// cut through the next.
fn Builder.add_sheet(edit self, sheet: Int) {
  leaf = @leaf(sheet)
  (columns, rows) = if leaf.is_curled() { (cone_columns, cone_rows) } else { (1, 1) }
  @add_print(sheet, leaf, @stations(@spine.longest_root(), columns), rows, vec2(0.0, 0.0))
}

fn Builder.add_print(edit self, number: Int, leaf: Leaf, stations: [F64], rows: Int, shift: Vec2) {
  height = @stock.height
  @add_grid(:print(number), stations.size - 1, rows, (column, row) => {
    place = vec2(stations[column], height * F64(row) / F64(rows))
    spot = leaf.at(place.x, place.y)
    Corner { position: spot.position + in_space(shift, 0.0), normal: spot.normal, place }
  })
}

fn in_space(point: Vec2, y: F64) -> Vec3 { vec3(point.x, y, point.y) }

// The shares of a stack's depth at which it's divided. Its fore edge is straight, as far as the
// sheets get all the way around the hinge. Those above end in a spiral, which takes more layers.
fn layer_shares(depth: F64, width: F64, wrap_angle: F64) -> List<F64> {
  even = List.filled_by(stack_layers + 1, i => F64(i) / F64(stack_layers))
  spiral = List.filled_by(spiral_layers, i => {
    width / (wrap_angle * F64(i + 1) / F64(spiral_layers)) / depth
  })

  (even + spiral.filter(share => share < 1.0)).sorted_by(share => share)
}

// Adds the cut edges of a stack, from the seat of its cover up to the seam.
fn Builder.add_stack(edit self, bottom: F64, heading: F64) {
  rise = @spine.seam - bottom
  shares = layer_shares(rise.abs(), @stock.width, (heading - @spine.tilt).abs())
  levels = shares.map(share => (bottom + rise * share) / @stock.thickness)
  rows = levels.size - 1
  layers = shares.map(share => {
    root = @spine.root(bottom + rise * share, heading)
    @stations(@spine.longest_root() * share, 1).map(out => root.point_at(out))
  })

  last = layers[0].size - 1
  height = @stock.height
  for (y, facing) in [(0.0, -1.0), (height, 1.0)] {
    @add_grid(:edges, last, rows, (column, layer) => Corner {
      position: in_space(layers[layer][column], y),
      normal: vec3(0.0, facing, 0.0),
      sheets_from_back: levels[layer],
    })
  }

  slope = (layers[rows][last] - layers[0][last]).perpendicular().normalize_or_zero()
  @add_grid(:edges, 1, rows, (end, layer) => Corner {
    position: in_space(layers[layer][last], height * F64(end)),
    normal: in_space(slope, 0.0),
    sheets_from_back: levels[layer],
  })
}

// A cover with no sheets on it has no stack to reach the seam, which moves off as a sheet comes to
// it. So the inner edge of its artwork lines the spine that far.
fn Builder.add_lining(edit self, cover: Int, seat: F64) {
  if seat == @spine.seam { return }
  ends = [seat, @spine.seam].map(end => @spine.point_at(end))
  (normal, height) = (in_space(forward(@spine.tilt), 0.0), @stock.height)
  @add_grid(:lining(cover), 1, 1, (column, row) => Corner {
    position: in_space(ends[1 - column], height * F64(row)),
    normal,
    place: vec2(lining_strip * F64(column), height * F64(row)),
  })
}

// Adds the two covers, and the cloth back that joins them.
fn Builder.add_case(edit self) {
  front = @add_cover(0, outside: :recto)
  back = @add_cover(@pose.binding.leaves() - 1, outside: :verso)
  @add_cloth(casing.cloth_back(@spine, front, back))
}

fn Builder.add_cover(edit self, number: Int, outside: Side) -> Cover {
  leaf = @leaf(number)
  cover = Cover(leaf.root, outside, @spine)
  for shift in [vec2(0.0, 0.0), cover.to_outside()] {
    @add_print(number, leaf, [0.0, @stock.width], 1, shift)
  }

  @add_cloth(cover.cloth(@stock.width))
  cover
}

// Draws the section out from the foot to the head, and closes both ends.
fn Builder.add_cloth(edit self, cloth: Cloth) {
  Cloth { outline, center } = cloth
  ends = [-overhang, @stock.height + overhang]
  for i, a in outline {
    b = outline[(i + 1) % outline.size]
    normal = in_space((b - a).perpendicular().normalize_or_zero(), 0.0)
    @add_grid(:cloth, 1, 1, (column, row) => Corner {
      position: in_space([a, b][column], ends[row]),
      normal,
    })

    for y in ends {
      hub = Corner { position: in_space(center, y), normal: vec3(0.0, 1.0, 0.0) }
      start = Corner { ..hub, position: in_space(a, y) }
      end = Corner { ..hub, position: in_space(b, y) }
      @triangles.push(Triangle { corners: [hub, start, end], finish: :cloth })
    }
  }
}
