import shading { black, gray, white }
import ./helpers { square }

const page: Point = vec2(100.0, 150.0)

// How much white the shape puts on a black page.
fn ink(shape: Shape, x: F64, y: F64, blur: F64 = 0.1) -> F32 {
  Artwork(page, black, [Mark { shape, color: white }]).color_at(vec2(x, y), square(blur)).r
}

test "a disc is filled and a ring isn't" {
  center = vec2(50.0, 50.0)
  xs = [50.0, 69.0, 70.0, 71.0, 73.0]
  expect xs.map(x => ink(:disc(center, 20.0), x, 50.0)) == [1.0, 1.0, 0.5, 0.0, 0.0]
  expect xs.map(x => ink(:ring(center, 20.0, 4.0), x, 50.0)) == [0.0, 1.0, 1.0, 1.0, 0.0]
}

test "a polygon may be concave, and may run off the page" {
  corners: List<Point> = [vec2(-50.0, 10.0), vec2(90.0, 50.0), vec2(-50.0, 90.0), vec2(30.0, 50.0)]
  expect [20.0, 40.0, 95.0].map(x => ink(:polygon(corners), x, 50.0)) == [0.0, 1.0, 0.0]
}

test "no paper shows between two polygons that meet" {
  marks = [0.0, 100.0].map(x => {
    corners: List<Point> = [vec2(50.0, 0.0), vec2(50.0, 150.0), vec2(x, 75.0)]
    Mark { shape: :polygon(corners), color: black }
  })

  expect Artwork(page, white, marks).color_at(vec2(each(49.9, 50.0, 50.1), 75.0), square(1.0))
    == black
}

test "a line has round ends, may be a dot, and fades if it's thinner than a pixel" {
  (start, end) = (vec2(10.0, 10.0), vec2(50.0, 10.0))
  expect ink(:line([start, end], 4.0), 51.5, 10.0) == 1.0
  expect ink(:line([start, end], 4.0), 51.5, 11.5) == 0.0
  expect ink(:line([start, start], 4.0), 11.0, 10.0) == 1.0
  expect ink(:line([start, end], 0.25), 30.0, 10.0, blur: 1.0) == 0.25
}

test "a later mark covers an earlier one" {
  shape = Shape.disc(vec2(50.0, 50.0), 20.0)
  artwork = Artwork(page, black, [Mark { shape, color: white }, Mark { shape, color: gray(0.5) }])
  expect artwork.color_at(vec2(50.0, 50.0), square(0.1)) == gray(0.5)
}

test "the cells hide no part of a shape" (a: (u8, u8), b: (u8, u8), width: u8, y: u8, filler: u8) {
  start = vec2(F64(a.0) - 50.0, F64(a.1) - 50.0)
  end = vec2(F64(b.0), F64(b.1))
  pixel = Footprint { blur: 4.0, size: vec2(12.0, 3.0) }
  for shape in [
    Shape.disc(start, F64(width)),
    :ring(start, F64(b.0), F64(width)),
    :line([start, end], F64(width)),
    :rect(start, end),
    :rect(start, vec2(F64(width) / 8.0, end.y)),
    :polygon([start, end, vec2(F64(width), 75.0)]),
  ] {
    // The marks below it are black, and only make the grid finer.
    below = List.filled(Int(filler), Mark { shape, color: black })
    artwork = Artwork(page, black, below + [Mark { shape, color: white }])
    for x in 0..100 {
      point = vec2(F64(x), F64(y % 150))
      expect artwork.color_at(point, pixel).r == F32(shape.coverage(point, pixel))
    }
  }
}
