import ./model { Corner }

const up: Vec3 = vec3(0.0, 0.0, 1.0)

fn corner(x: F64, y: F64, z: F64) -> Corner {
  Corner { position: vec3(x, y, z), normal: up, place: vec2(x, y) }
}

// A level triangle, with an edge along the y axis.
fn awning(height: F64) -> Triangle {
  corners = [corner(0.0, -100.0, height), corner(100.0, 0.0, height), corner(0.0, 100.0, height)]
  Triangle { corners, finish: :cloth }
}

// The light on the table, at a distance inside the shadow of that edge.
fn light_under(height: F64, inside_by: F64) -> F64 {
  point = vec3(inside_by, 0.0, height) - toward_lamp.scale(height / toward_lamp.z)
  ShadowMap([awning(height)], 512).lit_share(point, up, vec2(0.0, 0.0))
}

test "a shadow falls away from the lamp, and is softer from higher up" {
  expect [-30.0, -3.0, 3.0, 30.0].map(x => light_under(5.0, x)) == [1.0, 1.0, 0.0, 0.0]
  expect [-30.0, 30.0].map(x => light_under(100.0, x)) == [1.0, 0.0]
  expect 0.0 < light_under(100.0, 3.0) < 0.5 < light_under(100.0, -3.0) < 1.0
}

test "a surface doesn't shade itself, from either side" (x: u8, y: u8) {
  point = vec3(F64(x) / 6.0, F64(y) / 6.0, 5.0)
  map = ShadowMap([awning(5.0)], 128)
  for normal in [up, -up] { expect map.lit_share(point, normal, point.xy()) == 1.0 }
}
