import math { pi }
import ./binding { Binding }
import ./book { board }
import ./helpers { Instant, Segment, cross_each_other }
import ./motion { Move }
import ./spine { progress }

fn printed_leaves(triangles: [Triangle]) -> List<Int> {
  var leaves = List<Int>()
  for triangle in triangles {
    if triangle.finish is :print(leaf) { leaves.push_unique(leaf) }
  }

  leaves.sorted()
}

test "a flat book has its covers and the top sheet of each stack" {
  leaves = List.filled_by(7, opening => {
    printed_leaves(build(Pose.flat(Binding { pages: 8 }, opening), Stock {}))
  })

  expect leaves
    == [[0, 1, 5], [0, 1, 5], [0, 1, 2, 5], [0, 2, 3, 5], [0, 3, 4, 5], [0, 4, 5], [0, 4, 5]]
}

test "each sheet in the air is there once, and whole" (now: Instant) {
  (pose, stock) = (now.pose(), now.stock())
  triangles = build(pose, stock)
  for flight in pose.air {
    area =
      triangles.sum(t => if t.finish == :print(flight.leaf) { t.normal().length() } else { 0.0 })
    surfaces = if pose.binding.is_cover(flight.leaf) { 2.0 } else { 1.0 }
    expect (area / 2.0 / (stock.width * stock.height)).is_near(surfaces, 0.01)
  }
}

fn corners_of(triangles: [Triangle]) -> List<Corner> {
  triangles.flat_map(triangle => triangle.corners.map(corner => corner))
}

fn print_corners(triangles: [Triangle], leaf: Int) -> List<Corner> {
  corners_of(triangles.filter(triangle => triangle.finish == :print(leaf)))
}

// The four corners of a sheet, or of the side of a cover that faces the pages.
fn page_corners(pose: Pose, stock: Stock, number: Int) -> List<Vec3> {
  leaf = Leaf(pose, stock, Spine(pose, stock), number)
  [0.0, stock.width].flat_map(out => [0.0, stock.height].map(up => leaf.at(out, up).position))
}

// A sheet in the air counts for as much of its turn as it has made.
fn sheets_turned(pose: Pose) -> F64 {
  List.filled_by(pose.binding.sheets(), i => progress(pose, i + 1)).sum()
}

test "the covers, the top sheets and the sheets in the air are drawn, each as itself" (
  now: Instant,
) {
  (pose, stock) = (now.pose(), now.stock())
  (triangles, spine) = (build(pose, stock), Spine(pose, stock))
  sheets = pose.binding.sheets()
  tops = [(pose.left - 1, pose.left >= 2), (sheets + 2 - pose.right, pose.right >= 2)]
  in_sight = pose.air.map(flight => flight.leaf)
    + tops.filter(((_, has_sheets)) => has_sheets).map(((top, _)) => top.clamp(1, sheets))
  expect printed_leaves(triangles) == Set.of(in_sight + [0, sheets + 1]).keys().sorted()

  for sheet in in_sight.filter(leaf => 1 <= leaf <= sheets) {
    leaf = Leaf(pose, stock, spine, sheet)
    for corner in print_corners(triangles, sheet) {
      expect (corner.position - leaf.at(corner.place.x, corner.place.y).position).length() < 1e-6

      // It's sewn in behind the paper on the left, and before the paper on the right.
      if corner.place.x == 0.0 {
        from_front = (corner.position.xz() - spine.left_hinge).length() / stock.thickness
        expect from_front.is_near(sheets_turned(pose), 1e-3)
      }
    }
  }
}

// The area of the level triangles at a distance from the foot.
fn section(triangles: [Triangle], y: F64) -> F64 {
  level = triangles.filter(triangle => triangle.corners.all(corner => corner.position.y == y))
  level.sum(triangle => triangle.normal().y).abs() / 2.0
}

// The two stacks share the thickness of the sheets in the air.
fn expect_full_stacks(pose: Pose, stock: Stock) {
  sheets = pose.binding.sheets()
  on_left = (pose.left - 1).clamp(0, sheets)
  on_right = (pose.right - 1).clamp(0, sheets)
  edges = build(pose, stock).filter(triangle => triangle.finish is :edges)
  turned = sheets_turned(pose)
  unturned = F64(sheets) - turned
  left = edges.filter(triangle => triangle.corners[0].sheets_from_back > unturned)
  right = edges.filter(triangle => triangle.corners[0].sheets_from_back <= unturned)
  for (stack, count, depth, cover, top) in [
    (left, on_left, turned, 0, on_left),
    (right, on_right, unturned, sheets + 1, sheets + 1 - on_right),
  ] {
    expect stack.is_empty() == (count == 0)
    if count == 0 { continue }

    // Flat facets cut a little off a round root. The corners below are exact.
    paper = depth * stock.thickness * stock.width
    for y in [0.0, stock.height] { expect (section(stack, y) / paper).is_near(1.0, 0.03) }

    // The fore edge reaches from the one to the other, and from the foot to the head.
    fore_edge = stack.filter(triangle => triangle.corners[0].normal.y == 0.0)
    (below, above) = (page_corners(pose, stock, cover), page_corners(pose, stock, top))
    spanned = (above[2] - below[2]).length() * stock.height
    expect fore_edge.sum(triangle => triangle.normal().length()) / 2.0 > 0.999 * spanned

    corners = corners_of(stack)
    for point in below + above {
      expect corners.any(corner => (corner.position - point).length() < 1e-6)
    }
  }
}

test "each stack holds the paper of its sheets, from its cover up to its top sheet" (now: Instant) {
  expect_full_stacks(now.pose(), now.stock())
}

test "a stack in the thickest book holds no more and no less" {
  (width, pages) = each((10.0, 31), (60.0, 2000), (10.0, 2000), (500.0, 100_000))
  binding = Binding { pages }
  opening = 1 + binding.sheets() * each(1, 5, 8) / 10
  thickness = width / F64(binding.sheets())
  expect_full_stacks(Pose.flat(binding, opening), Stock { width, thickness })
}

// Where the plane at y cuts the triangles. Each piece is a hair short, so that a stack's fore edge
// only touches its top sheet.
fn cut(triangles: [Triangle], y: F64) -> List<Segment> {
  var segments = List<Segment>()
  for triangle in triangles {
    var ends = List<Vec2>()
    for i in 0..3 {
      (a, b) = (triangle.corners[i].position, triangle.corners[(i + 1) % 3].position)
      if (a.y < y) != (b.y < y) { ends.push(a.mix(b, (y - a.y) / (b.y - a.y)).xz()) }
    }

    if ends is [a, b] {
      segments.push(Segment { start: a.mix(b, 1e-5), end: b.mix(a, 1e-5) })
    }
  }

  segments
}

// curl.tests checks the true curves. This checks the flat facets that stand in for them.
fn paper_crosses(pose: Pose, stock: Stock, share_of_height: F64) -> Bool {
  var cuts = List<List<Segment>>()
  for part in build(pose, stock).chunks_by(triangle => triangle.finish) {
    finish = part[0].finish
    if finish is :cloth or (finish is :print(leaf) and pose.binding.is_cover(leaf)) { continue }
    segments = cut(part, stock.height * share_of_height)
    if cuts.any(earlier => cross_each_other(earlier, segments)) { return true }
    cuts.push(segments)
  }

  false
}

test "no sheet is drawn through another, or through a stack" (now: Instant, y: u8) {
  expect not paper_crosses(now.pose(), now.stock(), (F64(y) + 0.5) / 256.0)
}

test "an upright sheet clears the gutter of a thick book of thin paper" {
  (width, height, pages, from, goal, ms, share) = each(
    (2000.0, 100.0, 13_097, 5076, 676, 54_885, 0.001),
    (600.0, 210.0, 15_750, 2292, 5602, 13_839, 0.03),
    (2000.0, 100.0, 50_284, 22_714, 22_713, 522, 0.001),
    (2000.0, 600.0, 100_000, 8163, 47_195, 565_397, 0.999),
  )
  pose = Move.toward(Binding { pages }, from, goal).pose(ms)
  expect not paper_crosses(pose, Stock { width, height, thickness: 0.01, stiffness: 1 }, share)
}

test "no facet stretches its paper" (now: Instant) {
  for triangle in build(now.pose(), now.stock()) {
    if triangle.finish is not :print(_) { continue }
    for i in 0..3 {
      (a, b) = (triangle.corners[i], triangle.corners[(i + 1) % 3])
      (drawn, real) = ((a.position - b.position).length(), (a.place - b.place).length())

      // A chord is a little shorter than its arc.
      expect 0.98 * real - 1e-6 <= drawn <= real + 1e-6
    }
  }
}

test "a cover is a flat board 2.5 mm thick, which stands out 3 mm beyond the pages" (now: Instant) {
  (pose, stock) = (now.pose(), now.stock())
  triangles = build(pose, stock)
  cloth = corners_of(triangles.filter(triangle => triangle.finish is :cloth))
  for (cover, outside) in [(0, 1.0), (pose.binding.leaves() - 1, -1.0)] {
    [hinge, _, tip, _] = page_corners(pose, stock, cover) else panic("a page has four corners")
    across = (tip - hinge).scale(1.0 / stock.width)
    outward = across.cross(vec3(0.0, outside, 0.0))
    expect across.length().is_near(1.0, 1e-9)

    // Each face is one rectangle, which carries all of its artwork. An outside that faces the table
    // is moved along just far enough to clear the spine.
    into_book = in_space(forward(Spine(pose, stock).tilt), 0.0)
    pokes = outward.dot(into_book)
    slide = if pokes > 1e-9 and outward.z < 0.0 { pokes / -across.dot(into_book) } else { 0.0 }
    printed = print_corners(triangles, cover)
    for depth in [0.0, 2.5] {
      face = printed.filter(corner => {
        flat = hinge + across.scale(corner.place.x + depth * slide) + vec3(0.0, corner.place.y, 0.0)
        (corner.position - flat - outward.scale(depth)).length() < 1e-6
      })

      expect 2 * face.size == printed.size
      expect face.any(corner => corner.place == vec2(0.0, 0.0))
      expect face.any(corner => corner.place == vec2(stock.width, stock.height))
    }

    for y in [-3.0, stock.height + 3.0] {
      far_corner = tip + across.scale(3.0) + vec3(0.0, y, 0.0)
      expect cloth.any(corner => (corner.position - far_corner).length() < 0.05)
    }
  }
}

test "the cloth back covers the spine, just behind the seam" (now: Instant) {
  (pose, stock) = (now.pose(), now.stock())
  spine = Spine(pose, stock)
  cloth = build(pose, stock).filter(triangle => triangle.finish is :cloth)
  middle = spine.left_hinge.mix(spine.right_hinge, 0.5)
  outward = forward(spine.tilt + pi)
  needle = Segment { start: middle + outward.scale(0.019), end: middle + outward.scale(0.021) }
  expect cross_each_other([needle], cut(cloth, 0.3 * stock.height))
}

test "nothing sinks into the table" (now: Instant) {
  for triangle in build(now.pose(), now.stock()) {
    expect triangle.corners.all(corner => corner.position.z > -board - 1e-9)
  }
}

// With y running down the page, a reader sees a turn from x to y as clockwise.
test "no part of a page is mirrored, from whichever side it's seen" (now: Instant) {
  stock = now.stock()
  for triangle in build(now.pose(), stock) {
    if triangle.finish is not :print(_) or triangle.normal().length() < 1e-9 { continue }
    for toward_eye in [triangle.normal(), -triangle.normal()] {
      side = triangle.side_seen_from(triangle.corners[0].position + toward_eye)
      [a, b, c] = triangle.corners.map(corner => artwork_point(corner.place, side, stock))
        else panic("a triangle has three corners")
      looks_clockwise = triangle.normal().dot(toward_eye) < 0.0
      expect ((b - a).cross(c - a) > 0.0) == looks_clockwise
    }
  }
}
