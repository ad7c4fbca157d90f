import shading { black, gray, white }
import ./helpers { square }

const page: Vec2 = vec2(100.0, 150.0)

// How much white the shape puts on a black page.
fn ink(shape: Shape, x: F64, y: F64, size: F64 = 0.1) -> F32 {
  Artwork(page, black, [Mark { shape, color: white }]).color_at(vec2(x, y), square(size)).r
}

test "a disc is filled and a ring isn't" {
  center = vec2(50.0, 50.0)
  xs = [50.0, 69.0, 70.0, 71.0, 73.0]
  expect xs.map(x => ink(:disc(center, 20.0), x, 50.0)) == [1.0, 1.0, 0.5, 0.0, 0.0]
  expect xs.map(x => ink(:ring(center, 20.0, 4.0), x, 50.0)) == [0.0, 1.0, 1.0, 1.0, 0.0]
}

test "a polygon may be concave, and may run off the page" {
  corners: List<Vec2> = [vec2(-50.0, 10.0), vec2(90.0, 50.0), vec2(-50.0, 90.0), vec2(30.0, 50.0)]
  expect [20.0, 40.0, 95.0].map(x => ink(:polygon(corners), x, 50.0)) == [0.0, 1.0, 0.0]
}

test "no paper shows between two polygons that meet" {
  marks = [0.0, 100.0].map(x => {
    corners: List<Vec2> = [vec2(50.0, 0.0), vec2(50.0, 150.0), vec2(x, 75.0)]
    Mark { shape: :polygon(corners), color: black }
  })

  expect Artwork(page, white, marks).color_at(vec2(each(49.9, 50.0, 50.1), 75.0), square(1.0))
    == black
}

test "a line has round ends, may be a dot, and fades if it's thinner than a pixel" {
  (start, end) = (vec2(10.0, 10.0), vec2(50.0, 10.0))
  expect ink(:line([start, end], 4.0), 51.5, 10.0) == 1.0
  expect ink(:line([start, end], 4.0), 51.5, 11.5) == 0.0
  expect ink(:line([start, start], 4.0), 11.0, 10.0) == 1.0
  expect ink(:line([start, end], 0.25), 30.0, 10.0, size: 1.0) == 0.25
}

test "a later mark covers an earlier one" {
  shape = Shape.disc(vec2(50.0, 50.0), 20.0)
  artwork = Artwork(page, black, [Mark { shape, color: white }, Mark { shape, color: gray(0.5) }])
  expect artwork.color_at(vec2(50.0, 50.0), square(0.1)) == gray(0.5)
}

// A slow, plain model of the shapes, as README.md describes them.
fn has_point(shape: Shape, point: Vec2) -> Bool {
  match shape {
    :disc(center, radius) => (point - center).length() < radius
    :ring(center, radius, width) => ((point - center).length() - radius).abs() < width / 2.0
    :rect(corner, size) => {
      corner.x < point.x < corner.x + size.x and corner.y < point.y < corner.y + size.y
    }
    :line(points, width) => {
      points.any(end => (point - end).length() < width / 2.0)
        or helpers.path(points).any(stretch => {
          (along, offset) = (stretch.end - stretch.start, point - stretch.start)
          0.0 < offset.dot(along) < along.length_squared()
            and along.cross(offset).abs() < along.length() * width / 2.0
        })
    }

    // This counts the edges that are straight above the point.
    :polygon(corners) => {
      above = helpers.path(corners + [corners[0]]).count(edge => {
        (a, b) = (edge.start, edge.end)
        (a.x < point.x) != (b.x < point.x) and a.mix(b, (point.x - a.x) / (b.x - a.x)).y < point.y
      })

      above % 2 == 1
    }
  }
}

// The mean of the last ink on each of a pixel's samples, on a black page.
fn modeled_red(marks: [Mark], point: Vec2, pixel: Footprint) -> F32 {
  samples = Window(point, pixel, page).samples()
  var total = F32(0)
  for i, x in samples.xs {
    total += marks.last_where(mark => has_point(mark.shape, vec2(x, samples.ys[i])))?.color.r
      else 0.0
  }

  total / 256.0
}

type Kind = disc | ring | rect | polygon | line

// Its points may be off the page, and are seldom in order.
data Sketch { kind: Kind, a: (u8, u8), b: (u8, u8), more: List<(u8, u8)>, width: u8 }

// Tests favor small numbers, so the steps are long. They differ, or points would keep to a
// diagonal.
fn scatter(pair: (u8, u8)) -> Vec2 {
  vec2(F64(Int(pair.0) * 37 % 140) - 20.0, F64(Int(pair.1) * 59 % 190) - 20.0)
}

fn Sketch.shape(self) -> Shape {
  points = [scatter(@a), scatter(@b)] + @more.map(scatter)
  width = F64(@width) / 8.0
  match @kind {
    :disc => :disc(points[0], width)
    :ring => :ring(points[0], F64(@b.0), width)
    :rect => :rect(points[0], vec2(width, F64(@b.1)))
    :polygon => :polygon(points)
    :line => :line(points, width)
  }
}

type Sketches = List<Sketch> where it.size <= 12

// The pixels lie at a point of each shape, and all over the page. They may be long and slanted.
test "a pixel is the mean of the last ink on each of its samples" (
  sketches: Sketches,
  across: (i8, i8),
  down: (i8, i8),
  pattern: footprint.Pattern,
) {
  marks = List.filled_by(sketches.size, i => {
    Mark { shape: sketches[i].shape(), color: gray(1.0 / F32(i + 1)) }
  })

  artwork = Artwork(page, black, marks)
  pixel = Footprint {
    across: vec2(F64(across.0) + 31.4, F64(across.1)).scale(0.1),
    down: vec2(F64(down.0), F64(down.1) + 27.2).scale(0.1),
    pattern,
  }

  corners = sketches.map(sketch => scatter(sketch.a))
  for point in corners + List.filled_by(12, i => scatter((u8(i), u8(3 * i)))) {
    expect artwork.color_at(point, pixel).r.is_near(modeled_red(marks, point, pixel), 1e-4)
  }
}

test "a long outline loses no detail, even where it crosses itself" {
  (laps, is_filled) = (each(1.0, 3.0), each(false, true))
  points = List.filled_by(1025, i => {
    angle = 6.28 * F64(i) / 1025.0
    radius = 35.0 + 20.0 * (41.0 * angle).cos()
    vec2(50.0, 75.0) + vec2((laps * angle).cos(), (laps * angle).sin()).scale(radius)
  })

  shape: Shape = if is_filled { :polygon(points) } else { :line(points, 0.3) }
  marks = [Mark { shape, color: white }]
  artwork = Artwork(page, black, marks)
  for point in [points[0], points[300], points[1024], vec2(50.0, 75.0), vec2(20.0, 80.0)] {
    expect artwork.color_at(point, square(0.7)).r == modeled_red(marks, point, square(0.7))
  }
}

test "ink that runs up to the page's edges has no rim of paper, even in a huge pixel" {
  point = each(vec2(0.0, 0.0), vec2(0.2, 75.0), vec2(100.0, 149.9), vec2(100.001, 3.0))
  size = each(1.0, 999.0)
  halves = [0.0, 0.3].map(x => {
    Mark {
      shape: :rect(vec2(x, 0.0), vec2(if x == 0.0 { 0.3 } else { 99.7 }, 150.0)),
      color: black,
    }
  })

  expect Artwork(page, white, halves).color_at(point, square(size)) == black
}

test "an edge at any angle is measured to within a thirtieth of a pixel" (angle: u8, offset: i8) {
  along = vec2((F64(angle) / 40.0).cos(), (F64(angle) / 40.0).sin())
  out = F64(offset) / 200.0
  start = vec2(50.0, 75.0) + along.perpendicular().scale(5.0 + out)
  seen =
    ink(:line([start - along.scale(9.0), start + along.scale(9.0)], 10.0), 50.0, 75.0, size: 1.0)

  // A pixel's sight is even up to a quarter of a pixel each way, and gone at three quarters.
  steps = List.filled_by(300, i => (F64(i) + 0.5) / 200.0 - 0.75)
  weights = steps.map(step => min(1.5 - 2.0 * step.abs(), 1.0) / 200.0)
  var beyond = 0.0
  for i, x in steps {
    for j, y in steps {
      if along.cross(vec2(x, y)) > out { beyond += weights[i] * weights[j] }
    }
  }

  expect F64(seen).is_near(beyond, 1.0 / 30.0)
}
