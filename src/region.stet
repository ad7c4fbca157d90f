// The part of a page that a shape, or one stretch of a line, covers.
import vectors { vec2 }
import ./bounds { Bounds, Run, Tree }
import ./footprint { Mask, Samples }
import ./geometry { Points, Vec2 }

// All that's at least `inner` from a segment, and less than `outer`. A disc's segment is a point.
pub data Stroke { start: Vec2, end: Vec2, inner: F64 = 0.0, outer: F64 }

// `edges` has the bounds of the edge from each corner to the next.
pub type Outline { corners: Points, edges: Tree }

pub fn Outline.new(take corners: Points) -> Outline {
  boxes = List.filled_by(corners.size, i => {
    Bounds.around([corners[i], corners[(i + 1) % corners.size]])
  })

  Outline { corners, edges: Tree(boxes) }
}

pub type Region = stroke(Stroke) | rect(Bounds) | polygon(Outline)

pub type Overlap = apart | partly | wholly

const max_boxes = 8
const min_box_side = 4.0

// Boxes that hold all of it between them. One box around a long, slanting stroke would be mostly
// empty, and every pixel in it would have to try that stroke.
pub fn Region.boxes(self) -> List<Bounds> {
  match self {
    :stroke(Stroke { start, end, outer, .. }) => {
      slant = (end - start).abs()
      count = (min(slant.x, slant.y) / (outer + min_box_side)).to_int_clamped(1, max_boxes)
      List.filled_by(count, i => {
        (from, to) = (F64(i) / F64(count), F64(i + 1) / F64(count))
        Bounds.around([start.mix(end, from), start.mix(end, to)], outer)
      })
    }
    :rect(rect) => [rect]
    :polygon(outline) => [Bounds.around(outline.corners)]
  }
}

// How much of the box it covers. This may say :partly when it's unsure.
pub fn Region.overlap(self, box: Bounds) -> Overlap {
  match self {
    :stroke(stroke) => {
      distance = stroke.distance_squared(box.middle().x, box.middle().y).sqrt()
      reach = (box.high - box.low).length() / 2.0
      (nearest, furthest) = (max(distance - reach, 0.0), distance + reach)
      if nearest >= stroke.outer or furthest < stroke.inner { return :apart }
      if stroke.inner <= nearest and furthest < stroke.outer { :wholly } else { :partly }
    }
    :rect(rect) => {
      if rect.holds(box) { :wholly } else if rect.touches(box) { :partly } else { :apart }
    }
    :polygon(outline) => {
      var is_inside = false
      for run in outline.edges.runs(box) {
        edge = outline.shortcut(run)
        if run.is_near and edge.cuts(box) { return :partly }
        is_inside = is_inside != edge.is_right_of(box.middle().x, box.middle().y)
      }

      if is_inside { :wholly } else { :apart }
    }
  }
}

// The samples that it covers, all of which are in the box. A point on the edge between two
// rectangles or polygons belongs to just one of them.
pub simd fn Region.mask(self, samples: Samples, box: Bounds) -> Mask {
  match self {
    :stroke(stroke) => {
      (least, most) = (stroke.inner * stroke.inner, stroke.outer * stroke.outer)
      samples.select((x, y) => {
        squared = stroke.distance_squared(x, y)
        (least <= squared) & (squared < most)
      })
    }
    :rect(Bounds { low, high }) => {
      samples.select((x, y) => (low.x <= x) & (x < high.x) & (low.y <= y) & (y < high.y))
    }
    :polygon(outline) => {
      var inside = Mask.filled(false)
      for run in outline.edges.runs(box) {
        inside.toggle(outline.shortcut(run).left_of(samples, box))
      }

      inside
    }
  }
}

inline fn Stroke.distance_squared(self, x: F64, y: F64) -> F64 {
  (along, offset) = (@end - @start, vec2(x, y) - @start)
  length = along.length_squared()
  share = offset.dot(along) * if length > 0.0 { 1.0 / length } else { 0.0 }
  within = if share < 0.0 { 0.0 } else if share > 1.0 { 1.0 } else { share }
  (offset - along.scale(within)).length_squared()
}

// A point is inside a polygon if an odd number of the edges are to the right of it.
data Edge { top: Vec2, bottom: Vec2 }

fn Edge.new(a: Vec2, b: Vec2) -> Edge {
  if a.y < b.y { Edge { top: a, bottom: b } } else { Edge { top: b, bottom: a } }
}

// One edge from the start of a run of edges to its end. If the run stays to one side of a box,
// putting this in its place changes nothing within that box.
fn Outline.shortcut(self, run: Run) -> Edge {
  Edge(@corners[run.first], @corners[if run.end == @corners.size { 0 } else { run.end }])
}

inline fn Edge.is_right_of(self, x: F64, y: F64) -> Bool {
  (@top.y <= y) & (y < @bottom.y) & ((@bottom - @top).cross(vec2(x, y) - @top) > 0.0)
}

fn Edge.cuts(self, box: Bounds) -> Bool {
  (along, half) = (@bottom - @top, (box.high - box.low).scale(0.5))
  Bounds { low: @top.min(@bottom), high: @top.max(@bottom) }.touches(box)
    and along.cross(box.middle() - @top).abs() <= along.x.abs() * half.y + along.y * half.x
}

// The samples that are to the left of it.
inline fn Edge.left_of(self, samples: Samples, box: Bounds) -> Mask {
  ends_beside = [@top.y, @bottom.y].any(y => box.low.y <= y <= box.high.y)
  if ends_beside or @cuts(box) { return samples.select((x, y) => @is_right_of(x, y)) }
  Mask.filled(@is_right_of(box.middle().x, box.middle().y))
}
