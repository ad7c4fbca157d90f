import ./binding { Binding }

// A hundred sheets make a block of 20 mm.
fn open_at(opening: Int) -> Spine { Spine(Pose.flat(Binding { pages: 200 }, opening), Stock {}) }

fn is_at(point: Vec2, x: F64, y: F64) -> Bool { (point - vec2(x, y)).length() < 1e-9 }

test "the spine stands when the book is closed, and lies down at the middle" {
  for (opening, left_x, left_y, right_x, right_y) in [
    (0, 0.0, 20.0, 0.0, 0.0),
    (51, -10.0, 0.0, 10.0, 0.0),
    (102, 0.0, 0.0, 0.0, 20.0),
  ] {
    spine = open_at(opening)
    expect is_at(spine.left_hinge, left_x, left_y) and is_at(spine.right_hinge, right_x, right_y)
  }
}

test "a stack is as thick as its sheets, and the two meet in the gutter" {
  on_left = each(0, 10, 50, 70, 100)
  spine = open_at(on_left + 1)
  seat = 0.2 * F64(100 - on_left)
  (left, right) = (spine.root(seat, spine.left_rest), spine.root(seat, spine.right_rest))
  expect (left.point_at(0.0) - right.point_at(0.0)).length() < 1e-9

  right_height = (right.point_at(100.0) - spine.right_hinge).dot(upward(spine.right_rest))
  left_height = (spine.left_hinge - left.point_at(100.0)).dot(upward(spine.left_rest))
  expect right_height.is_near(seat, 1e-9) and left_height.is_near(0.2 * F64(on_left), 1e-9)
}

test "a raised cover slopes down to the table, and not through it" {
  spine = open_at(each(1..=101))
  for tip in [
    spine.root(20.0, spine.left_rest).point_at(151.0),
    spine.root(0.0, spine.right_rest).point_at(151.0),
  ] {
    expect -1e-9 < tip.y < 0.2
  }
}
