// The drawing on one face of a leaf. It's measured in millimeters from the top left corner, and
// stays as shapes, so that it's sharp at any size of frame.
import shading { Rgb }
import vectors { vec2 }
import ./footprint { Bounds, Footprint, Mask, Window }
import ./region { Region, Stroke }

pub type Point = vectors.Vec2<F64>
pub type Points = List<Point> where it.size >= 2

pub type Shape =
  | disc(center: Point, radius: F64)
  | ring(center: Point, radius: F64, width: F64)
  | rect(corner: Point, size: Point)
  | polygon(corners: Points)
  | line(points: Points, width: F64)

pub data Mark { shape: Shape, color: Rgb }

data Patch { region: Region, color: Rgb }

const max_grid = 24

type Grid = Int where 1 <= it <= max_grid

// The page is divided into `grid` cells each way, and each lists the patches that come near it.
pub type Artwork {
  size: Point,
  ground: Rgb,
  patches: List<Patch>,
  grid: Grid,
  cells: List<List<Size>>,
}

// Later marks cover earlier ones.
pub fn Artwork.new(size: Point, ground: Rgb, marks: [Mark]) -> Artwork {
  patches =
    marks.flat_map(mark => mark.shape.regions().map(region => Patch { region, color: mark.color }))

  // A fine grid on every sparse page of a long book would take gigabytes.
  grid = min(patches.size / 2 + 1, max_grid)
  var cells = List.filled(grid * grid, List<Size>())
  for index, patch in patches {
    each_cell(patch.region.bounds(), size, grid, cell => cells[cell].push(index))
  }

  Artwork { size, ground, patches, grid, cells }
}

fn each_cell(bounds: Bounds, size: Point, grid: Grid, visit: fn(Int)) {
  (left, top) = cell_at(bounds.low, size, grid)
  (right, bottom) = cell_at(bounds.high, size, grid)
  for row in top..=bottom {
    for column in left..=right { visit(row * grid + column) }
  }
}

fn cell_at(point: Point, size: Point, grid: Grid) -> (Int, Int) {
  cell = point.over(size).scale(F64(grid))
  (cell.x.to_int_clamped(0, grid - 1), cell.y.to_int_clamped(0, grid - 1))
}

// The mean color of the page over the pixel that's centered on this point.
pub fn Artwork.color_at(self, point: Point, pixel: Footprint) -> Rgb {
  window = Window(point, pixel, @size)

  // Most pixels are all of one color. Only the patches above the last that fills one need samples.
  var base = -1, partial = List<Size>()
  each_cell(window.bounds, @size, @grid, cell => {
    for index in @cells[cell] {
      if index < base { continue }
      match @patches[index].region.overlap(window.bounds) {
        :apart => {}
        :partly => partial.push(index)
        :wholly => base = index
      }
    }
  })

  below = if base < 0 { @ground } else { @patches[base].color }
  partial.retain(index => index > base)
  if partial.is_empty() { return below }

  partial.sort()
  samples = window.samples()
  var total = shading.black, bare = Mask.filled(true)
  for index in reverse partial {
    before = bare.share()
    if before == 0.0 { break }
    bare.remove(@patches[index].region.mask(samples, window.bounds))
    total += @patches[index].color * (before - bare.share())
  }

  total + below * bare.share()
}

pub fn Shape.moved(self, step: Point) -> Shape {
  match self {
    :disc(center, radius) => :disc(center + step, radius)
    :ring(center, radius, width) => :ring(center + step, radius, width)
    :rect(corner, size) => :rect(corner + step, size)
    :polygon(corners) => :polygon(corners.map(corner => corner + step))
    :line(points, width) => :line(points.map(point => point + step), width)
  }
}

// The point that's as far from a page's right edge as this one is from its left.
pub fn reflect(point: Point, page_width: F64) -> Point { vec2(page_width - point.x, point.y) }

pub fn Shape.reflected(self, page_width: F64) -> Shape {
  match self {
    :disc(center, radius) => :disc(reflect(center, page_width), radius)
    :ring(center, radius, width) => :ring(reflect(center, page_width), radius, width)

    // Its top right corner becomes its top left.
    :rect(corner, size) => :rect(reflect(corner + vec2(size.x, 0.0), page_width), size)
    :polygon(corners) => :polygon(corners.map(corner => reflect(corner, page_width)))
    :line(points, width) => :line(points.map(point => reflect(point, page_width)), width)
  }
}

// A line is no more than its stretches, since ink that overlaps counts only once.
fn Shape.regions(self) -> List<Region> {
  match self {
    :disc(center, radius) => [:stroke(Stroke { start: center, end: center, outer: radius })]
    :ring(center, radius, width) => {
      (inner, outer) = (max(radius - width / 2.0, 0.0), radius + width / 2.0)
      [:stroke(Stroke { start: center, end: center, inner, outer })]
    }
    :rect(corner, size) => [:rect(Bounds { low: corner, high: corner + size })]
    :polygon(corners) => [:polygon(corners)]
    :line(points, width) => List.filled_by(points.size - 1, i => {
      Region.stroke(Stroke { start: points[i], end: points[i + 1], outer: width / 2.0 })
    })
  }
}
