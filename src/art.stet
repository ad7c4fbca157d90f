// The drawing on one face of a leaf. It's measured in millimeters from the top left corner, and
// stays as shapes, so that it's sharp at any size of frame.
import shading { Rgb }
import vectors { vec2 }
import ./bounds { Bounds, Tree }
import ./footprint { Footprint, Mask, Window }
import ./geometry { Points, Vec2 }
import ./region { Outline, Region, Stroke }

pub type Shape =
  | disc(center: Vec2, radius: F64)
  | ring(center: Vec2, radius: F64, width: F64)
  | rect(corner: Vec2, size: Vec2)
  | polygon(corners: Points)
  | line(points: Points, width: F64)

pub data Mark { shape: Shape, color: Rgb }

data Patch { region: Region, color: Rgb }

// `owners` has the index of the patch for each of the tree's boxes.
pub type Artwork { size: Vec2, ground: Rgb, patches: List<Patch>, tree: Tree, owners: List<Size> }

// Later marks cover earlier ones.
pub fn Artwork.new(size: Vec2, ground: Rgb, marks: [Mark]) -> Artwork {
  patches =
    marks.flat_map(mark => mark.shape.regions().map(region => Patch { region, color: mark.color }))
  var boxes = List<(Bounds, Size)>()
  for index, patch in patches {
    for box in patch.region.boxes() { boxes.push((box, index)) }
  }

  boxes.sort_by_int(((box, _)) => box.z_order(size))
  tree = Tree(boxes.map(((box, _)) => box))
  Artwork { size, ground, patches, tree, owners: boxes.map(((_, index)) => index) }
}

// The mean color of the page over the pixel that's centered on this point.
pub fn Artwork.color_at(self, point: Vec2, footprint: Footprint) -> Rgb {
  window = Window(point, footprint, @size)

  // Most pixels are all of one color. Only the patches above the last that fills one need samples.
  var base = -1, partial = List<Size>()
  for run in @tree.runs(window.bounds) {
    if not run.is_near or @owners[run.first] < base { continue }
    index = @owners[run.first]
    match @patches[index].region.overlap(window.bounds) {
      :apart => {}
      :partly => partial.push(index)
      :wholly => base = index
    }
  }

  below = if base < 0 { @ground } else { @patches[base].color }
  partial.retain(index => index > base)
  if partial.is_empty() { return below }

  partial.sort()
  partial.dedup()
  samples = window.samples()
  var total = shading.black, bare = Mask.filled(true)
  for index in reverse partial {
    before = bare.share()
    if before == 0.0 { break }
    bare.remove(@patches[index].region.mask(samples, window.bounds))
    total += @patches[index].color * (before - bare.share())
  }

  total + below * bare.share()
}

pub fn Shape.moved(self, step: Vec2) -> Shape {
  match self {
    :disc(center, radius) => :disc(center + step, radius)
    :ring(center, radius, width) => :ring(center + step, radius, width)
    :rect(corner, size) => :rect(corner + step, size)
    :polygon(corners) => :polygon(corners.map(corner => corner + step))
    :line(points, width) => :line(points.map(point => point + step), width)
  }
}

// The point that's as far from a page's right edge as this one is from its left.
pub fn reflect(point: Vec2, page_width: F64) -> Vec2 { vec2(page_width - point.x, point.y) }

pub fn Shape.reflected(self, page_width: F64) -> Shape {
  match self {
    :disc(center, radius) => :disc(reflect(center, page_width), radius)
    :ring(center, radius, width) => :ring(reflect(center, page_width), radius, width)

    // Its top right corner becomes its top left.
    :rect(corner, size) => :rect(reflect(corner + vec2(size.x, 0.0), page_width), size)
    :polygon(corners) => :polygon(corners.map(corner => reflect(corner, page_width)))
    :line(points, width) => :line(points.map(point => reflect(point, page_width)), width)
  }
}

// A line is no more than its stretches, since ink that overlaps counts only once.
fn Shape.regions(self) -> List<Region> {
  match self {
    :disc(center, radius) => [:stroke(Stroke { start: center, end: center, outer: radius })]
    :ring(center, radius, width) => {
      (inner, outer) = (max(radius - width / 2.0, 0.0), radius + width / 2.0)
      [:stroke(Stroke { start: center, end: center, inner, outer })]
    }
    :rect(corner, size) => [:rect(Bounds { low: corner, high: corner + size })]
    :polygon(corners) => [:polygon(Outline(corners))]
    :line(points, width) => List.filled_by(points.size - 1, i => {
      Region.stroke(Stroke { start: points[i], end: points[i + 1], outer: width / 2.0 })
    })
  }
}
