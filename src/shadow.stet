// Soft shadows. A map holds what the lamp sees first, and a point is shaded by the part of the map
// around it that's nearer to the lamp. The further off that is, the wider the shadow's edge.
import math { pi, tau }
import vectors { vec2, vec3 }
import ./geometry { Vec2, Vec3 }
import ./model { Triangle }
import ./raster { Band, Facet }
import ./spine { forward }

pub const toward_lamp: Vec3 = vec3(-0.5, -0.22, 0.84).normalize_or_zero()
const across: Vec3 = vec3(0.0, 1.0, 0.0).cross(toward_lamp).normalize_or_zero()
const along: Vec3 = toward_lamp.cross(across)

// The lamp's radius over its distance.
const spread = 0.085

// In cells of the map. A sharper edge would show them.
const min_softness = 1.6

const search_taps = spiral(16)
const filter_taps = spiral(40)

// Points that cover the unit disc evenly.
fn spiral(count: Size) -> List<Vec2> {
  golden_angle = pi * (3.0 - F64(5).sqrt())
  List.filled_by(count, i => {
    forward(F64(i) * golden_angle).scale(((F64(i) + 0.5) / F64(count)).sqrt())
  })
}

// The map is a square of `cells` each way. All of its lengths are in cells, and `scale` is how many
// there are in a millimeter. Nothing is nearer to the lamp than 0.
pub type ShadowMap { band: Band, cells: Size, origin: Vec3, scale: F64 }

fn from_lamp(point: Vec3) -> Vec3 {
  vec3(point.dot(across), point.dot(along), point.dot(toward_lamp))
}

pub fn ShadowMap.new(triangles: [Triangle], cells: Size) -> ShadowMap {
  require not triangles.is_empty()

  seen = triangles.map(triangle => triangle.projected(from_lamp))
  var low = seen[0][0], high = seen[0][0]
  for corners in seen {
    for corner in corners { (low, high) = (low.min(corner), high.max(corner)) }
  }

  origin = vec3(low.x, low.y, high.z)
  scale = F64(cells) / max(high.x - low.x, high.y - low.y)
  facets = seen.map(corners => {
    [a, b, c] = corners
    Facet((a - origin).scale(scale), (b - origin).scale(scale), (c - origin).scale(scale))
  })

  ShadowMap { band: Band(facets, cells, 0, cells), cells, origin, scale }
}

// Returns the share of the lamp that's in sight, from whichever side of a surface faces it. `pixel`
// turns the pattern of taps, which trades bands for a fine grain.
pub fn ShadowMap.lit_share(self, position: Vec3, normal: Vec3, pixel: Vec2) -> F64 {
  tilt = from_lamp(normal)
  facing = if tilt.z < 0.0 { -tilt } else { tilt }
  point = (from_lamp(position) - @origin).scale(@scale) + facing
  slope = facing.xy().scale(-1.0 / max(facing.z, 0.05))
  turn = forward(tau * gradient_noise(pixel))

  reach = max(-point.z * spread, min_softness)
  var gaps = 0.0, blockers = 0
  for tap in search_taps {
    // Drawing the taps inward keeps some of them close, where the small, sharp shadows are.
    if @gap_to_blocker(point, slope, tap.rotate(turn).scale(reach * tap.length())) is some(gap) {
      gaps += gap
      blockers += 1
    }
  }

  if blockers == 0 { return 1.0 }
  softness = max(gaps / F64(blockers) * spread, min_softness)
  clear = filter_taps.count(
    tap => @gap_to_blocker(point, slope, tap.rotate(turn).scale(softness)) is none
  )
  F64(clear) / F64(filter_taps.size)
}

// A share from 0 to 1 that's far from those of the pixels around it, so that any few of them have
// an even mix. This is Jorge Jimenez's interleaved gradient noise, with his published constants.
fn gradient_noise(pixel: Vec2) -> F64 {
  (52.9829189 * pixel.dot(vec2(0.06711056, 0.00583715)).floor_mod(1.0)).floor_mod(1.0)
}

// Returns how far something stands above the point's own plane, at an offset from the point.
fn ShadowMap.gap_to_blocker(self, point: Vec3, slope: Vec2, offset: Vec2) -> F64? {
  cell = (point.xy() + offset).map(coordinate => coordinate.floor())
  column = try cell.x.to_int(0, @cells - 1)
  row = try cell.y.to_int(0, @cells - 1)
  step = cell + vec2(0.5, 0.5) - point.xy()
  gap = @band.nearness_at(column, row) - (point.z + slope.dot(step))

  // Curved paper rises from its own plane, and mustn't shade itself for that.
  if gap > 0.3 * (step.x.abs() + step.y.abs()) { gap } else { none }
}
