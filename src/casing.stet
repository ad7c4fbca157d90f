// The book's case, which is its two covers and the cloth back that joins them. It's seen from the
// foot, as in spine.stet.
import math { pi }
import ./binding { Side }
import ./book { board, overhang }
import ./geometry { Vec2 }
import ./spine { Root, Spine, forward, upward }

// The cloth lies this far behind a cover's artwork, and behind the seam, so it can't show through.
const cloth_gap = 0.02

const joint_facets = 6

// A section through some cloth. All of the outline is in sight of `center`.
pub data Cloth { outline: List<Vec2>, center: Vec2 }

// `root` runs along the inside of the board, and `outward` points from there to its outside.
//
// A board that slopes down from its hinge is beveled, or its end would come through the spine. For
// each millimeter of depth into the board, that end lies `bevel` further along.
pub type Cover { root: Root, outward: Vec2, bevel: F64 }

pub fn Cover.new(root: Root, outside: Side, spine: Spine) -> Cover {
  outward = if outside is :recto { upward(root.end) } else { -upward(root.end) }
  Cover { root, outward, bevel: max((root.end - spine.tilt).abs() - pi, 0.0).tan() }
}

// The step from the inside's artwork to the outside's, which moves along with the bevel.
pub fn Cover.to_outside(self) -> Vec2 { (@outward + forward(@root.end).scale(@bevel)).scale(board) }

pub fn Cover.cloth(self, page_width: F64) -> Cloth {
  (inner, outer, tip) = (cloth_gap, board - cloth_gap, page_width + overhang)
  outline = [
    (@cloth_start(inner), inner),
    (tip, inner),
    (tip, outer),
    (@cloth_start(outer), outer),
  ].map(((out, depth)) => @root.point_at(out) + @outward.scale(depth))

  Cloth { center: outline[0], outline }
}

// How far from the hinge the cloth starts, at a depth into the board. The bevel itself lies level
// with the seam, so the cloth is cut as if it were a gap deeper.
fn Cover.cloth_start(self, depth: F64) -> F64 { (depth + cloth_gap) * @bevel }

pub fn cloth_back(spine: Spine, front: Cover, back: Cover) -> Cloth {
  outward = spine.tilt + pi
  sunk = forward(outward).scale(cloth_gap)
  outline = [spine.left_hinge + sunk]
    + joint(spine.left_hinge, front.root.end + pi / 2.0, outward)
    + joint(spine.right_hinge, outward, back.root.end + 1.5 * pi)
    + [spine.right_hinge + sunk]
  Cloth { outline, center: spine.left_hinge.mix(spine.right_hinge, 0.5) + sunk }
}

// The cloth is rounded where it goes around a hinge, and mitered where it's folded into one.
fn joint(hinge: Vec2, from: F64, to: F64) -> List<Vec2> {
  if to <= from { return [hinge + forward((from + to) / 2.0).scale(board)] }
  List.filled_by(joint_facets + 1, i => {
    hinge + forward(from + (to - from) * F64(i) / F64(joint_facets)).scale(board)
  })
}
