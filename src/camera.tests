import ./binding { Binding }
import ./helpers { Instant }
import ./model

test "the whole book is always in the frame" (now: Instant, width: u8, height: u8) {
  frame = vec2(F64(width) + 16.0, F64(height) + 16.0)
  camera = Camera(now.pose(), now.stock(), frame)
  for triangle in model.build(now.pose(), now.stock()) {
    for corner in triangle.corners {
      seen = camera.project(corner.position)
      expect 0.0 < seen.x < frame.x and 0.0 < seen.y < frame.y and seen.z > 0.0
    }
  }
}

test "right is right, the head is up, and a ray leads back to its point" {
  camera = Camera(Pose.flat(Binding { pages: 4 }, 2), Stock {}, vec2(800.0, 600.0))
  point = vec3(100.0, 200.0, 0.0)
  (foot, seen) = (camera.project(vec3(0.0, 0.0, 0.0)), camera.project(point))
  expect foot.x.is_near(400.0, 1e-9) and seen.x > foot.x and seen.y < foot.y
  expect (camera.eye + camera.ray(seen.xy()).scale(1.0 / seen.z) - point).length() < 1e-9
}
