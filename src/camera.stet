// Looks at the book from a reader's chair.
import math { pi }
import vectors { vec2, vec3 }
import ./book { Stock, board, overhang }
import ./geometry { Vec2, Vec3 }
import ./motion { Pose }
import ./spine { Spine, progress }

const elevation = F64(65).to_radians()
const ahead: Vec3 = vec3(0.0, elevation.cos(), -elevation.sin())
const down: Vec3 = vec3(0.0, -elevation.sin(), -elevation.cos())

// How much of the frame's width or height the leaves may sweep.
const fill = 0.93

// `center` is the pixel that lies straight ahead, and `zoom` is the focal length in pixels.
pub type Camera { pub readonly eye: Vec3, center: Vec2, zoom: F64 }

// The view has room for a leaf at any angle, so it never zooms. It only slides sideways as a cover
// closes, to keep the book in the middle.
pub fn Camera.new(pose: Pose, stock: Stock, frame: Vec2) -> Camera {
  reach = stock.width + overhang + board + Spine(pose, stock).thickness
  middle = vec3(0.0, stock.height / 2.0, 0.0)
  eye = middle - ahead.scale(2.6 * max(2.0 * reach, stock.height))
  plain = Camera { eye, center: vec2(0.0, 0.0), zoom: 1.0 }

  var low = vec2(0.0, 0.0), high = vec2(0.0, 0.0)
  for step in 0..=24 {
    angle = pi * F64(step) / 24.0
    for y in [-overhang - board, stock.height + overhang] {
      seen = plain.project(vec3(reach * angle.cos(), y, reach * angle.sin())).xy()
      (low, high) = (low.min(seen), high.max(seen))
    }
  }

  zoom = fill * min(frame.x / (high.x - low.x), frame.y / (high.y - low.y))
  closed = 1.0 - progress(pose, 0) - progress(pose, pose.binding.leaves() - 1)
  Camera {
    eye: eye + vec3(closed * stock.width / 2.0, 0.0, 0.0),
    center: (frame - (low + high).scale(zoom)).scale(0.5),
    zoom,
  }
}

// Returns a pixel, and as z the inverse of the depth, which is linear across a triangle's image.
pub fn Camera.project(self, point: Vec3) -> Vec3 {
  offset = point - @eye
  nearness = 1.0 / offset.dot(ahead)
  pixel = @center + vec2(offset.x, offset.dot(down)).scale(@zoom * nearness)
  vec3(pixel.x, pixel.y, nearness)
}

// Returns the step from the eye that goes through a pixel, and one millimeter deeper.
pub fn Camera.ray(self, pixel: Vec2) -> Vec3 {
  offset = (pixel - @center).scale(1.0 / @zoom)
  ahead + vec3(offset.x, 0.0, 0.0) + down.scale(offset.y)
}

pub fn Camera.pixel_size_at(self, depth: F64) -> F64 { depth / @zoom }
