// The part of a page that a shape, or one stretch of a line, covers.
import vectors { vec2 }
import ./art { Point, Points }
import ./footprint { Bounds, Mask, Samples }

// All that's at least `inner` from a segment, and less than `outer`. A disc's segment is a point.
pub data Stroke { start: Point, end: Point, inner: F64 = 0.0, outer: F64 }

pub type Region = stroke(Stroke) | rect(Bounds) | polygon(Points)

pub type Overlap = apart | partly | wholly

pub fn Region.bounds(self) -> Bounds {
  match self {
    :stroke(stroke) => Bounds.around([stroke.start, stroke.end], stroke.outer)
    :rect(rect) => rect
    :polygon(corners) => Bounds.around(corners)
  }
}

// How much of the window it covers. This may say :partly when it's unsure.
pub fn Region.overlap(self, window: Bounds) -> Overlap {
  match self {
    :stroke(stroke) => {
      distance = stroke.distance_squared(window.middle().x, window.middle().y).sqrt()
      reach = (window.high - window.low).length() / 2.0
      (nearest, furthest) = (max(distance - reach, 0.0), distance + reach)
      if nearest >= stroke.outer or furthest < stroke.inner { return :apart }
      if stroke.inner <= nearest and furthest < stroke.outer { :wholly } else { :partly }
    }
    :rect(rect) => {
      if rect.holds(window) { :wholly } else if rect.touches(window) { :partly } else { :apart }
    }
    :polygon(corners) => {
      var is_cut = false, is_inside = false
      each_edge(corners, edge => {
        is_cut = is_cut or edge.cuts(window)
        is_inside = is_inside != edge.is_right_of(window.middle().x, window.middle().y)
      })

      if is_cut { :partly } else if is_inside { :wholly } else { :apart }
    }
  }
}

// The samples that it covers, all of which are in the window. A point on the edge between two
// rectangles or polygons belongs to just one of them.
pub simd fn Region.mask(self, samples: Samples, window: Bounds) -> Mask {
  match self {
    :stroke(stroke) => {
      (least, most) = (stroke.inner * stroke.inner, stroke.outer * stroke.outer)
      samples.select((x, y) => {
        squared = stroke.distance_squared(x, y)
        (least <= squared) & (squared < most)
      })
    }
    :rect(Bounds { low, high }) => {
      samples.select((x, y) => (low.x <= x) & (x < high.x) & (low.y <= y) & (y < high.y))
    }
    :polygon(corners) => {
      var inside = Mask.filled(false)
      each_edge(corners, edge => inside.toggle(edge.left_of(samples, window)))
      inside
    }
  }
}

inline fn Stroke.distance_squared(self, x: F64, y: F64) -> F64 {
  (along, offset) = (@end - @start, vec2(x, y) - @start)
  length = along.length_squared()
  share = offset.dot(along) * if length > 0.0 { 1.0 / length } else { 0.0 }
  within = if share < 0.0 { 0.0 } else if share > 1.0 { 1.0 } else { share }
  (offset - along.scale(within)).length_squared()
}

// A point is inside a polygon if an odd number of the edges are to the right of it.
data Edge { top: Point, bottom: Point }

fn Edge.new(a: Point, b: Point) -> Edge {
  if a.y < b.y { Edge { top: a, bottom: b } } else { Edge { top: b, bottom: a } }
}

fn each_edge(corners: Points, visit: fn(Edge)) {
  for i, corner in corners { visit(Edge(corner, corners[(i + 1) % corners.size])) }
}

inline fn Edge.is_right_of(self, x: F64, y: F64) -> Bool {
  (@top.y <= y) & (y < @bottom.y) & ((@bottom - @top).cross(vec2(x, y) - @top) > 0.0)
}

fn Edge.cuts(self, window: Bounds) -> Bool {
  (along, half) = (@bottom - @top, (window.high - window.low).scale(0.5))
  Bounds { low: @top.min(@bottom), high: @top.max(@bottom) }.touches(window)
    and along.cross(window.middle() - @top).abs() <= along.x.abs() * half.y + along.y * half.x
}

// The samples that are to the left of it.
simd fn Edge.left_of(self, samples: Samples, window: Bounds) -> Mask {
  ends_beside = [@top.y, @bottom.y].any(y => window.low.y <= y <= window.high.y)
  if ends_beside or @cuts(window) { return samples.select((x, y) => @is_right_of(x, y)) }
  Mask.filled(@is_right_of(window.middle().x, window.middle().y))
}
