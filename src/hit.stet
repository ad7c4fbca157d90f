// What the eye finds on a triangle, at one point of the picture.
import vectors { vec2 }
import ./binding { Side }
import ./book { Stock }
import ./camera { Camera }
import ./footprint { Footprint, pattern_at }
import ./geometry { Vec2, Vec3 }
import ./model { Finish, Triangle, artwork_point }

// A step for measuring, in pixels. A whole one could leave a surface that's seen nearly edge on.
const nudge = 0.001

// A surface counts as facing the eye by at least this cosine, which is about a degree from edge on.
// The finest detail would otherwise grow without limit there.
const min_facing = 0.02

// `normal` is on the eye's side, and `place` and `sheets_from_back` are as in a Corner.
pub data Hit {
  finish: Finish,
  side: Side,
  position: Vec3,
  normal: Vec3,
  place: Vec2,
  sheets_from_back: F64,
  footprint: Footprint,  // What the pixel sees of the artwork, where there is any.
  finest_detail: F64,    // The narrowest rim or streak that the picture can show here.
}

// `side` is the side of the triangle that the camera sees.
pub fn Hit.new(camera: Camera, pixel: Vec2, triangle: Triangle, side: Side, stock: Stock) -> Hit {
  meeting = Meeting(camera, pixel, triangle)
  normal = meeting.normal_on(side)
  place = meeting.place()
  Hit {
    finish: triangle.finish,
    side,
    position: camera.eye + meeting.ray.scale(meeting.depth),
    normal,
    place,
    sheets_from_back: meeting.sheets_from_back(),
    footprint: measure_footprint(pixel, artwork_point(place, side, stock), beside => {
      artwork_point(Meeting(camera, beside, triangle).place(), side, stock)
    }),
    finest_detail: meeting.finest_detail(camera, normal),
  }
}

// Where a pixel's ray meets a triangle's plane. The shares are of its second and third corners.
type Meeting { triangle: read Triangle, ray: Vec3, depth: F64, b_share: F64, c_share: F64 }

// This is Cramer's rule.
fn Meeting.new(camera: Camera, pixel: Vec2, triangle: Triangle) -> Meeting {
  [a, b, c] = triangle.corners
  ray = camera.ray(pixel)
  (to_b, to_c) = (b.position - a.position, c.position - a.position)
  to_eye = camera.eye - a.position
  (p, q) = (ray.cross(to_c), to_eye.cross(to_b))
  inverse = 1.0 / to_b.dot(p)
  Meeting {
    triangle,
    ray,
    depth: to_c.dot(q) * inverse,
    b_share: to_eye.dot(p) * inverse,
    c_share: ray.dot(q) * inverse,
  }
}

fn Meeting.place(self) -> Vec2 {
  [a, b, c] = @triangle.corners
  a.place + (b.place - a.place).scale(@b_share) + (c.place - a.place).scale(@c_share)
}

fn Meeting.sheets_from_back(self) -> F64 {
  [a, b, c] = @triangle.corners
  a.sheets_from_back
    + (b.sheets_from_back - a.sheets_from_back) * @b_share
    + (c.sheets_from_back - a.sheets_from_back) * @c_share
}

// The corners' normals are mixed, so that curved paper shows no facets.
fn Meeting.normal_on(self, side: Side) -> Vec3 {
  [a, b, c] = @triangle.corners
  smooth = a.normal + (b.normal - a.normal).scale(@b_share) + (c.normal - a.normal).scale(@c_share)
  normal = smooth.normalize_or_zero()
  is_on_recto = @triangle.normal().dot(normal) > 0.0
  if is_on_recto == (side is :recto) { normal } else { -normal }
}

// A pixel covers a long, thin patch of a slanting surface. This is the side of an equal square. It
// can't come from the footprint, since a stack's edges have no artwork to measure that on.
fn Meeting.finest_detail(self, camera: Camera, normal: Vec3) -> F64 {
  camera.pixel_size_at(@depth) / max(normal.dot(@ray).abs(), min_facing).sqrt()
}

// `on_artwork` finds what a point of the picture shows, and `middle` is its answer for the pixel.
fn measure_footprint(pixel: Vec2, middle: Vec2, on_artwork: fn(Vec2) -> Vec2) -> Footprint {
  Footprint {
    across: (on_artwork(pixel + vec2(nudge, 0.0)) - middle).scale(1.0 / nudge),
    down: (on_artwork(pixel + vec2(0.0, nudge)) - middle).scale(1.0 / nudge),
    pattern: pattern_at(pixel),
  }
}
