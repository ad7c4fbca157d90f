// The drawing on one face of a leaf. It's measured in millimeters from the top left corner, and
// stays as shapes, so that it's sharp at any size of frame.
import shading { Rgb }
import vectors { vec2 }

pub type Point = vectors.Vec2<F64>
pub type Points = List<Point> where it.size >= 2

pub type Shape =
  | disc(center: Point, radius: F64)
  | ring(center: Point, radius: F64, width: F64)
  | rect(corner: Point, size: Point)
  | polygon(corners: Points)
  | line(points: Points, width: F64)

pub data Mark { shape: Shape, color: Rgb }

// How much of the page one pixel covers. Edges are smoothed over `blur`. A rectangle that's `size`
// is one pixel across each way, which on a slanting page is far from square.
pub data Footprint { blur: F64, size: Point }

const max_grid = 24

type Grid = Int where 1 <= it <= max_grid

// The page is divided into `grid` cells each way, and each lists the marks that come near it.
pub type Artwork {
  size: Point,
  ground: Rgb,
  marks: List<Mark>,
  grid: Grid,
  cells: List<List<Size>>,
}

// Later marks cover earlier ones.
pub fn Artwork.new(size: Point, ground: Rgb, take marks: List<Mark>) -> Artwork {
  // A fine grid on every sparse page of a long book would take gigabytes.
  grid = min(marks.size / 2 + 1, max_grid)
  var cells = List.filled(grid * grid, List<Size>())
  margin = size.scale(1.0 / F64(max_grid))
  for index, mark in marks {
    (low, high) = mark.shape.bounds()
    (left, top) = cell_at(low - margin, size, grid)
    (right, bottom) = cell_at(high + margin, size, grid)
    for row in top..=bottom {
      for column in left..=right { cells[row * grid + column].push(index) }
    }
  }

  Artwork { size, ground, marks, grid, cells }
}

fn cell_at(point: Point, size: Point, grid: Grid) -> (Int, Int) {
  cell = point.over(size).scale(F64(grid))
  (cell.x.to_int_clamped(0, grid - 1), cell.y.to_int_clamped(0, grid - 1))
}

pub fn Artwork.color_at(self, point: Point, pixel: Footprint) -> Rgb {
  // A mark that's beyond its margin isn't listed, so no blur may reach further.
  limited = Footprint { ..pixel, blur: min(pixel.blur, min(@size.x, @size.y) / F64(max_grid)) }
  (column, row) = cell_at(point, @size, @grid)
  var color = @ground
  for index in @cells[row * @grid + column] {
    mark = @marks[index]
    color = color.mix(mark.color, F32(mark.shape.coverage(point, limited)))
  }

  color
}

pub fn Shape.moved(self, step: Point) -> Shape {
  match self {
    :disc(center, radius) => :disc(center + step, radius)
    :ring(center, radius, width) => :ring(center + step, radius, width)
    :rect(corner, size) => :rect(corner + step, size)
    :polygon(corners) => :polygon(corners.map(corner => corner + step))
    :line(points, width) => :line(points.map(point => point + step), width)
  }
}

// The point that's as far from a page's right edge as this one is from its left.
pub fn reflect(point: Point, page_width: F64) -> Point { vec2(page_width - point.x, point.y) }

pub fn Shape.reflected(self, page_width: F64) -> Shape {
  match self {
    :disc(center, radius) => :disc(reflect(center, page_width), radius)
    :ring(center, radius, width) => :ring(reflect(center, page_width), radius, width)

    // Its top right corner becomes its top left.
    :rect(corner, size) => :rect(reflect(corner + vec2(size.x, 0.0), page_width), size)
    :polygon(corners) => :polygon(corners.map(corner => reflect(corner, page_width)))
    :line(points, width) => :line(points.map(point => reflect(point, page_width)), width)
  }
}

fn Shape.bounds(self) -> (Point, Point) {
  match self {
    :disc(center, radius) => bounds_around([center], radius)
    :ring(center, radius, width) => bounds_around([center], radius + width / 2.0)

    // A fine one has a line's round ends.
    :rect(corner, size) => bounds_around([corner, corner + size], min(size.x, size.y) / 2.0)
    :polygon(corners) => bounds_around(corners, 0.0)
    :line(points, width) => bounds_around(points, width / 2.0)
  }
}

fn bounds_around(points: [Point], margin: F64) -> (Point, Point) {
  var low = points[0], high = points[0]
  for point in points { (low, high) = (low.min(point), high.max(point)) }
  (low - vec2(margin, margin), high + vec2(margin, margin))
}

fn Shape.coverage(self, point: Point, pixel: Footprint) -> F64 {
  blur = pixel.blur
  match self {
    :disc(center, radius) => band_coverage((point - center).length(), 2.0 * radius, blur)
    :ring(center, radius, width) => band_coverage((point - center).length() - radius, width, blur)
    :line(points, width) => band_coverage(distance_to_path(point, points), width, blur)
    :rect(corner, size) => rect_coverage(point - corner - size.scale(0.5), size, pixel)
    :polygon(corners) => {
      closing = distance_to_path(point, [corners[corners.size - 1], corners[0]])
      distance = min(closing, distance_to_path(point, corners))

      // It fades only outside its edge, or the paper would show where two polygons meet.
      if encloses(corners, point) { 1.0 } else { max(1.0 - distance / blur, 0.0) }
    }
  }
}

// A rectangle is a solid core, traced by a pen. Up to one pixel across, the pen takes its width out
// of the core, so that a fine rule is a line. From three pixels, the core is all of the rectangle
// and the pen is as wide as the blur, so that it fades only outside its edge, as a polygon does.
fn rect_coverage(from_middle: Point, size: Point, pixel: Footprint) -> F64 {
  pixels = size.over(pixel.size)
  thinness = ((3.0 - min(pixels.x, pixels.y)) / 2.0).clamp(0.0, 1.0)
  from_core = thinness * min(size.x, size.y)
  pen = from_core + (1.0 - thinness) * pixel.blur
  core = size - if size.x < size.y { vec2(from_core, 0.0) } else { vec2(0.0, from_core) }
  outside = (from_middle.abs() - core.scale(0.5)).max(vec2(0.0, 0.0))
  band_coverage(outside.length(), pen, pixel.blur)
}

fn edge_coverage(outside_by: F64, blur: F64) -> F64 { (0.5 - outside_by / blur).clamp(0.0, 1.0) }

// Counting both edges makes a line that's thinner than a pixel fade, where one would fatten it.
fn band_coverage(from_middle: F64, width: F64, blur: F64) -> F64 {
  edge_coverage(from_middle - width / 2.0, blur) - edge_coverage(from_middle + width / 2.0, blur)
}

fn distance_to_path(point: Point, path: [Point]) -> F64 {
  var nearest = F64.infinity()
  for i in 1..path.size {
    (along, offset) = (path[i] - path[i - 1], point - path[i - 1])
    length = along.length_squared()
    share = if length > 0.0 { (offset.dot(along) / length).clamp(0.0, 1.0) } else { 0.0 }
    nearest = min(nearest, (offset - along.scale(share)).length_squared())
  }

  nearest.sqrt()
}

// This is the even-odd rule.
fn encloses(corners: Points, point: Point) -> Bool {
  var is_inside = false, a = corners[corners.size - 1]
  for b in corners {
    crosses_row = (a.y > point.y) != (b.y > point.y)
    if crosses_row and point.x < a.x + (point.y - a.y) / (b.y - a.y) * (b.x - a.x) {
      is_inside = not is_inside
    }

    a = b
  }

  is_inside
}
