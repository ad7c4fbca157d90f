// The book seen from its foot: x runs to the right, and y up from the table.
//
// The sheets are sewn side by side to a stiff spine, which has a cover hinged to each edge. The
// spine stands upright while the book is closed, and rolls over as the thickness shifts from one
// stack to the other. Each sheet leaves it squarely and wraps around the sheets below, so the
// gutter and the slope of the fore edges come out by themselves.
//
// The two stacks meet at the seam. Every sheet that's in sight starts there, whether it's the top
// of a stack or in the air, so that nothing can show between two pages.
//
// A heading is an angle in this view: 0 points to the right, and pi to the left.
import math { pi }
import vectors { vec2 }
import ./book { Stock, overhang }
import ./geometry { Vec2 }
import ./motion { Pose }

// How much a sheet's root widens, as a share of its radius, for each radian that it lifts.
const loosening = 0.05

// A hinge is at height 0 when its cover lies on the table.
pub data Spine {
  thickness: F64,
  seam: F64,  // Its distance from the back cover's hinge. It moves along as the sheets turn.
  tilt: F64,  // The heading with which every sheet leaves the spine.
  left_hinge: Vec2,
  right_hinge: Vec2,
  left_rest: F64,  // The heading of the left stack, which slopes down if its hinge is raised.
  right_rest: F64,
}

pub fn Spine.new(pose: Pose, stock: Stock) -> Spine {
  sheets = pose.binding.sheets()
  thickness = F64(sheets) * stock.thickness
  var on_left = F64((pose.left - 1).clamp(0, sheets))
  for flight in pose.air {
    if not pose.binding.is_cover(flight.leaf) { on_left += progress(pose, flight.leaf) }
  }

  tilt = pi * (on_left / F64(sheets))
  across = upward(tilt).scale(thickness)
  right_hinge = vec2(-across.x / 2.0, max(-across.y, 0.0))
  left_hinge = right_hinge + across
  Spine {
    thickness,
    seam: (F64(sheets) - on_left) * stock.thickness,
    tilt,
    left_hinge,
    right_hinge,
    left_rest: pi + left_hinge.y.atan2(stock.width + overhang),
    right_rest: -right_hinge.y.atan2(stock.width + overhang),
  }
}

// Runs from 0 on the right to 1 on the left, starting and stopping gently.
pub fn progress(pose: Pose, leaf: Int) -> F64 {
  if leaf < pose.left { return 1.0 }
  flight = pose.air.get(leaf - pose.left) else return 0.0
  time = F64(flight.turned) / F64(pose.gait.flight_ms)
  time * time * (3.0 - 2.0 * time)
}

pub fn forward(heading: F64) -> Vec2 { vec2(heading.cos(), heading.sin()) }

// The way that a recto faces.
pub fn upward(heading: F64) -> Vec2 { forward(heading).perpendicular() }

// The part of a sheet that wraps around a stack. It's an arc from a point of the spine, whose
// radius is negative on the left.
pub data Root { origin: Vec2, radius: F64, start: F64, end: F64 }

// `seat` is the distance along the spine from the back cover's hinge.
pub fn Spine.point_at(self, seat: F64) -> Vec2 { @right_hinge + upward(@tilt).scale(seat) }

// This arc is centered on the hinge of the stack that it bends toward.
pub fn Spine.root(self, seat: F64, heading: F64) -> Root {
  radius = if heading < @tilt { seat } else { seat - @thickness }
  Root { origin: @point_at(seat), radius, start: @tilt, end: heading }
}

// The root of a sheet that's in sight. It widens as the sheet lifts, or it would lie in the very
// surface of the sheet below.
pub fn Spine.sheet_root(self, heading: F64) -> Root {
  root = @root(@seam, heading)
  lifted = if heading < @tilt { heading - @right_rest } else { @left_rest - heading }
  Root { ..root, radius: root.radius * (1.0 + loosening * lifted) }
}

// No sheet's root is longer than those that lie on the stacks.
pub fn Spine.longest_root(self) -> F64 {
  max(@root(@seam, @left_rest).length(), @root(@seam, @right_rest).length())
}

pub fn Root.length(self) -> F64 { @radius * (@start - @end) }

pub fn Root.heading_at(self, distance: F64) -> F64 {
  if distance < @length() { @start - distance / @radius } else { @end }
}

// Beyond the arc, this goes straight on.
pub fn Root.point_at(self, distance: F64) -> Vec2 {
  heading = @heading_at(distance)
  beyond = max(distance - @length(), 0.0)
  @origin + (upward(heading) - upward(@start)).scale(@radius) + forward(heading).scale(beyond)
}
