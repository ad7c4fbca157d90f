import ./binding { Binding }
import ./helpers { Instant }

fn printed_leaves(triangles: [Triangle]) -> List<Int> {
  var leaves = List<Int>()
  for triangle in triangles {
    if triangle.finish is :print(leaf) { leaves.push_unique(leaf) }
  }

  leaves.sorted()
}

test "a flat book has its covers and the top sheet of each stack" {
  leaves = List.filled_by(7, opening => {
    printed_leaves(build(Pose.flat(Binding { pages: 8 }, opening), Stock {}))
  })

  expect leaves
    == [[0, 1, 5], [0, 1, 5], [0, 1, 2, 5], [0, 2, 3, 5], [0, 3, 4, 5], [0, 4, 5], [0, 4, 5]]
}

test "each sheet in the air is there once, and whole" (now: Instant) {
  (pose, stock) = (now.pose(), now.stock())
  triangles = build(pose, stock)
  for flight in pose.air {
    area =
      triangles.sum(t => if t.finish == :print(flight.leaf) { t.normal().length() } else { 0.0 })
    surfaces = if pose.binding.is_cover(flight.leaf) { 2.0 } else { 1.0 }
    expect (area / 2.0 / (stock.width * stock.height)).is_near(surfaces, 0.01)
  }
}

test "nothing sinks into the table" (now: Instant) {
  for triangle in build(now.pose(), now.stock()) {
    expect triangle.corners.all(corner => corner.position.z > -board - 1e-9)
  }
}

// With y running down the page, a reader sees a turn from x to y as clockwise.
test "no part of a page is mirrored, from whichever side it's seen" (now: Instant) {
  stock = now.stock()
  for triangle in build(now.pose(), stock) {
    if triangle.finish is not :print(_) or triangle.normal().length() < 1e-9 { continue }
    for toward_eye in [triangle.normal(), -triangle.normal()] {
      side = triangle.side_seen_from(triangle.corners[0].position + toward_eye)
      [a, b, c] = triangle.corners.map(corner => artwork_point(corner.place, side, stock))
        else panic("a triangle has three corners")
      looks_clockwise = triangle.normal().dot(toward_eye) < 0.0
      expect ((b - a).cross(c - a) > 0.0) == looks_clockwise
    }
  }
}
