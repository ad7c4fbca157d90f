import vectors { vec2 }
import ./binding { Binding }
import ./geometry { Vec2 }
import ./helpers { Format, Instant, Segment, Weight, cross_each_other }
import ./motion { Move }

// The leaves in the air, and the top of each stack, in their order.
fn exposed(pose: Pose, stock: Stock) -> List<Leaf> {
  first = max(pose.left - 1, 0)
  end = min(pose.left + pose.air.size + 1, pose.binding.leaves())
  List.filled_by(end - first, i => Leaf(pose, stock, Spine(pose, stock), first + i))
}

const usual_step = 1e-6

// Takes a step along the paper each way, and measures how far that goes in space.
fn expect_unstretched_at(leaf: Leaf, out: F64, up: F64, out_step: F64) {
  here = leaf.at(out, up)
  across = (leaf.at(out + out_step, up).position - here.position).scale(1.0 / out_step)
  along = (leaf.at(out, up + usual_step).position - here.position).scale(1.0 / usual_step)
  expect across.length().is_near(1.0, 1e-4) and along.length().is_near(1.0, 1e-4)
  expect across.dot(along).abs() < 1e-4
  expect (across.cross(along) - here.normal).length() < 1e-3
}

// A sheet that's leaving a cover, or landing on one, bends too tightly for the usual step.
fn is_tight(root: Root) -> Bool { root.radius.abs() < 0.005 and root.length() > 0.0 }

fn expect_unstretched(pose: Pose, stock: Stock, x: u8, y: u8) {
  (share, up) = (F64(x) / 255.0, stock.height * F64(y) / 255.0)
  for leaf in exposed(pose, stock) {
    if not is_tight(leaf.root) {
      expect_unstretched_at(leaf, stock.width * share, up, usual_step)
      continue
    }

    arc = leaf.root.length()
    expect_unstretched_at(leaf, max(stock.width * share, arc), up, usual_step)

    // The root itself takes a step to its own scale. Rounding would swamp that anywhere but at 0,
    // so the leaf is moved there.
    moved = Leaf { ..leaf, root: Root { ..leaf.root, origin: vec2(0.0, 0.0) } }
    expect_unstretched_at(moved, 0.999 * arc * share, up, arc / 10_000.0)
  }
}

test "paper doesn't stretch, and its normal is square to it" (now: Instant, x: u8, y: u8) {
  expect_unstretched(now.pose(), now.stock(), x, y)
}

// Generated moments seldom fall this near to a cover.
test "paper doesn't stretch in the tightest roots, as a sheet leaves a cover or lands on one" {
  (sheets, thickness) = each((1, 0.01), (6, 0.2), (6, 5.0), (14_800, 0.01))
  (from, goal) = each((1, 2), (2, 1), (sheets, sheets + 1), (sheets + 1, sheets))
  (move, stock) = (Move.toward(Binding { pages: 2 * sheets }, from, goal), Stock { thickness })
  var tight_roots = 0
  for ms in 0..move.duration_ms() {
    pose = move.pose(ms)
    tight_roots += exposed(pose, stock).count(leaf => is_tight(leaf.root))
    for x in [u8(0), 128, 255] { expect_unstretched(pose, stock, x, 100) }
  }

  expect tight_roots > 0
}

test "paper doesn't stretch in the thickest book" {
  now = Instant {
    format: :atlas,
    weight: :board,
    stiffness: 1,
    length: :longest,
    pages: 254,
    from: 126,
    distance: 31,
    time: 6,
  }

  expect_unstretched(now.pose(), now.stock(), 104, 0)
}

// Cuts the leaf with the plane at y. The cut stops where it would leave the paper. The more sheets
// there are, the closer they run, and the more steps it takes to tell two curves apart. They touch
// at the seam, so all of them take the same steps.
fn cut(leaf: Leaf, stock: Stock, pose: Pose, y: F64) -> List<Segment> {
  var points = List<Vec2>(), up = y
  arc = min(Spine(pose, stock).longest_root(), stock.width)
  steps = max(30, 2 * pose.binding.sheets().isqrt())
  for step in 0..=2 * steps {
    share = F64(step) / F64(steps)
    out = if step <= steps { arc * share } else { arc + (stock.width - arc) * (share - 1.0) }
    for _ in 0..4 { up += y - leaf.at(out, up).position.y }
    if not (0.0 <= up <= stock.height) { break }
    points.push(leaf.at(out, up).position.xz())
  }

  helpers.path(points)
}

fn has_crossing(pose: Pose, stock: Stock, share_of_height: F64) -> Bool {
  y = stock.height * share_of_height
  cuts = exposed(pose, stock).map(leaf => cut(leaf, stock, pose, y))
  for i in 1..cuts.size {
    if cross_each_other(cuts[i - 1], cuts[i]) { return true }
  }

  false
}

test "no leaf passes through its neighbor" (now: Instant, y: u8) {
  expect not has_crossing(now.pose(), now.stock(), F64(y % 11) / 10.0)
}

test "the limpest paper clears both stacks all through a turn or a riffle" {
  format = each(Format.all)
  thickness = min(0.2, format.width / 60.0)
  stock = Stock { width: format.width, height: format.height, thickness, stiffness: 1 }
  (from, goal) = each((1, 2), (30, 31), (61, 60), (2, 1), (20, 26), (61, 55))
  move = Move.toward(Binding { pages: 120 }, from, goal)
  for ms in 0..move.duration_ms() by 40 {
    expect [0.05, 0.5, 0.95].all(share => not has_crossing(move.pose(ms), stock, share))
  }
}

test "nothing jumps, even as a leaf lifts or lands" (now: Instant) {
  (move, stock) = (now.move(), now.stock())
  leaves = move.binding.leaves()
  for ms in [-1, 0, now.ms(), move.duration_ms() - 1] {
    poses = [move.pose(ms), move.pose(ms + 1)]
    reach = stock.width + Spine(poses[0], stock).thickness
    for leaf in 0..leaves {
      // In a long book, a sample will do for the sheets that are deep in a stack.
      is_exposed = poses[0].left - 2 <= leaf <= poses[0].left + poses[0].air.size + 1
      if not is_exposed and leaf % leaves.ceil_div(130) != 0 and leaf != leaves - 1 { continue }
      corners =
        poses.map(pose => Leaf(pose, stock, Spine(pose, stock), leaf).at(stock.width, 0.0).position)
      expect (corners[1] - corners[0]).length() < 0.02 * reach
    }
  }
}

// The angle between the paper at the spine and at a corner, in the middle of a move.
fn bend(from: Int, stiffness: Int, up: F64) -> F64 {
  move = Move.toward(Binding { pages: 8 }, from, from + 1)
  (pose, stock) = (move.pose(move.duration_ms() / 2), Stock { stiffness })
  leaf = Leaf(pose, stock, Spine(pose, stock), from)
  min(leaf.at(5.0, up).normal.dot(leaf.at(stock.width, up).normal), 1.0).acos().to_degrees()
}

test "stiffer paper bends less, the foot curls more than the head, and covers don't bend" {
  for stiffness in 1..10 {
    expect bend(2, stiffness, 0.0) > bend(2, stiffness + 1, 0.0) + 5.0
  }

  expect bend(2, 4, 0.0) > bend(2, 4, 210.0) + 10.0
  expect bend(0, 1, 0.0) < 1e-3 and bend(5, 1, 0.0) < 1e-3
}

test "a thicker book curls less, and not at all once it's as thick as its pages are wide" {
  bends = [4, 50, 100, 147, 148].map(sheets => {
    move = Move.toward(Binding { pages: 2 * sheets }, sheets / 2, sheets / 2 + 1)
    (pose, stock) = (move.pose(550), Stock { thickness: 1.0 })
    Leaf(pose, stock, Spine(pose, stock), sheets / 2).cone.curl.abs()
  })

  expect bends[0] > bends[1] > bends[2] > bends[3] > 0.0 and bends[4] == 0.0
}

test "the corner leads in a single turn and trails in a riffle, forward or back" {
  (from, goal, leads) = each((5, 6, true), (5, 4, true), (5, 10, false), (6, 1, false))
  move = Move.toward(Binding { pages: 20 }, from, goal)
  pose = move.pose(move.gait.flight_ms / 2)
  leaf = Leaf(pose, Stock {}, Spine(pose, Stock {}), if from < goal { from } else { from - 1 })

  // This is how far the corner lies to the left of the line on which the paper leaves its root.
  chord = leaf.at(148.0, 0.0).position.xz() - leaf.root.point_at(0.0)
  leftward = forward(leaf.root.end).cross(chord)
  ahead = if from < goal { leftward } else { -leftward }
  expect if leads { ahead > 30.0 } else { ahead < -30.0 }
}
