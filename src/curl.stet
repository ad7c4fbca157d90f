// The shape of one leaf in space: x runs to the right, y from the foot to the head, and z up.
//
// Past its root, a turning sheet is wrapped around a cone that touches it along the end of the
// root. The cone swings about the spine, tightens and relaxes, and its apex slides away from the
// foot. So the near corner curls first and most. Wrapping a cone doesn't stretch the paper.
import math { pi }
import vectors { vec3 }
import ./book { Stock }
import ./geometry { Vec3 }
import ./motion { Pose }
import ./spine { Root, Spine, forward, progress, upward }

// `normal` points out of the recto.
pub data Spot { position: Vec3, normal: Vec3 }

// `apex` is how far the apex lies before the foot. `curl` is the cotangent of the cone's half
// angle, so 0 is flat, and it's positive if the recto is on the inside.
data Cone { apex: F64, curl: F64 }

pub type Leaf { pub readonly root: Root, cone: Cone }

pub fn Leaf.straight(root: Root) -> Leaf { Leaf { root, cone: Cone { apex: 1.0, curl: 0.0 } } }

pub fn Leaf.new(pose: Pose, stock: Stock, spine: Spine, leaf: Int) -> Leaf {
  turned = progress(pose, leaf)
  if leaf == 0 {
    return Leaf.straight(spine.root(spine.thickness, turned * spine.left_rest))
  }

  if pose.binding.is_cover(leaf) {
    return Leaf.straight(spine.root(0.0, pi + (1.0 - turned) * (spine.right_rest - pi)))
  }

  // The corner is ahead of the middle of the turn by `lead`, and the root behind it by as much.
  // With a flexibility below 1, both always move on, so sheets that follow each other can't cross.
  direction = if pose.is_forward { 1.0 } else { -1.0 }
  lead = direction * flexibility(pose, stock, spine) * turned * (1.0 - turned)
  sweep = spine.left_rest - spine.right_rest
  root = spine.sheet_root(spine.right_rest + (turned - lead) * sweep)

  // From the root, a point at an angle a about the apex is seen raised by about curl * a / 2.
  traveled = if pose.is_forward { turned } else { 1.0 - turned }
  apex = stock.width * (0.8 + 1.6 * traveled)
  corner_angle = 2.0 * lead * sweep
  Leaf { root, cone: Cone { apex, curl: 2.0 * corner_angle / stock.width.atan2(apex) } }
}

// In a single turn a hand leads the corner. In a riffle the root springs over and the edge trails.
fn flexibility(pose: Pose, stock: Stock, spine: Spine) -> F64 {
  limpness = 0.8 - 0.07 * F64(stock.stiffness)

  // A thick book leaves a sheet less room to arch over the far stack.
  room = max(1.0 - spine.thickness / stock.width, 0.0)
  limpness * room * if pose.gait is :riffle { -0.75 } else { 1.0 }
}

pub fn Leaf.is_curled(self) -> Bool { @cone.curl != 0.0 }

// `out` is measured along the paper from the spine, and `up` from the foot.
pub fn Leaf.at(self, out: F64, up: F64) -> Spot {
  wrapped = min(out, @root.length())
  base = @root.point_at(wrapped)
  heading = @root.heading_at(wrapped)
  bent = @cone.wrap(out - wrapped, up)
  Spot {
    position: vec3(base.x, 0.0, base.y) + turn_to(heading, bent.position),
    normal: turn_to(heading, bent.normal),
  }
}

fn turn_to(heading: F64, local: Vec3) -> Vec3 {
  turned = forward(heading).scale(local.x) + upward(heading).scale(local.z)
  vec3(turned.x, local.y, turned.y)
}

// Wraps a point of the plane z = 0 around the cone, which touches that plane along the y axis.
fn Cone.wrap(self, x: F64, y: F64) -> Spot {
  if @curl == 0.0 or x == 0.0 {
    return Spot { position: vec3(x, y, 0.0), normal: vec3(0.0, 0.0, 1.0) }
  }

  sine = 1.0 / @curl.hypot(1.0)
  cosine = @curl * sine
  around = x.atan2(y + @apex) / sine
  axis = vec3(0.0, cosine, sine)
  outward = vec3(around.sin(), around.cos() * sine, -around.cos() * cosine)
  from_apex = (axis.scale(cosine) + outward.scale(sine)).scale(x.hypot(y + @apex))
  Spot {
    position: from_apex - vec3(0.0, @apex, 0.0),
    normal: axis.scale(sine) - outward.scale(cosine),
  }
}
