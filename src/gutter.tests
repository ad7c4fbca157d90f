// Two pages that lie open side by side have to meet, so that a spread is one picture.
import vectors { vec2, vec3 }
import ./book_file
import ./film { Film }
import ./geometry { Vec3 }
import ./helpers { Instant, Weight, spread_over }
import ./model { Triangle }
import ./motion { Move }
import ./pictures { camera_for, paint }

test "a blue spread is blue across the gutter, in a pause and in a turn" {
  (thickness, frame) = each((2.0, 117), (5.0, 150), (0.2, 117))
  book = book_file.parse("""
    pages 12
    thickness {thickness}
    cloth #00ff00
    pause 6 1
    pause 8 1
    draw spread 6
      rect #0000ff 0 0 296 210
    draw spread 8
      rect #0000ff 0 0 296 210
    """)
  pose = Film.plan(book.binding, book.pauses, 24).pose(frame - 1)
  picture = paint(book, pose, 800, 600)
  for column in 380..420 {
    pixel = picture.at(column, 400)
    expect pixel.green <= 10 and pixel.blue > 50
  }
}

// The corners of the drawn sheets that lie along the spine.
fn sewn_corners(triangles: [Triangle], sheets: Int) -> List<Vec3> {
  paper = triangles.filter(triangle => triangle.finish is :print(leaf) and 1 <= leaf <= sheets)
  paper.flat_map(triangle => {
    triangle.corners.filter(corner => corner.place.x == 0.0).map(corner => corner.position)
  })
}

test "all the sheets in sight meet along one line, on any paper and at any moment" (now: Instant) {
  corners = sewn_corners(model.build(now.pose(), now.stock()), now.pose().binding.sheets())
  expect corners.all(corner => (corner.xz() - corners[0].xz()).length() < 1e-9)
}

// Every opening is a blue spread, on red paper in green cloth. The pages are small, so that a sheet
// is several pixels thick. The picture's width is odd, so that a subpixel can lie on the very seam.
fn expect_blue_gutter(sheets: Int, thickness: F64, from: Int, goal: Int, percent: Int) {
  spreads = List.filled_by(sheets, i => "{2 * i + 1}") + ["inside-back"]
  book = book_file.parse("""
    pages {2 * sheets}
    size {max(40.0, F64(sheets) * thickness)} 100
    thickness {thickness}
    paper #ff0000
    cloth #00ff00
    pause 1 1
    {spreads.map(face => "draw spread {face}\nrect #0000ff 0 0 300 100").join("\n")}
    """)
  move = Move.toward(book.binding, from, goal)
  pose = move.pose(move.duration_ms() * percent / 100)
  picture = paint(book, pose, 121, 90)
  camera = camera_for(book, pose, 121, 90)
  for corner in sewn_corners(model.build(pose, book.stock), sheets) {
    seam = camera.project(vec3(corner.x, 75.0, corner.z)).xy()
    for aside in -5..=5 {
      pixel = picture.under(seam + vec2(F64(aside), 0.0))
      expect pixel.red == 0 and pixel.green == 0 and pixel.blue > 50
    }
  }
}

test "no cloth or bare paper shows in the gutter, at rest, in a turn or in a riffle" (
  count: u8,
  weight: Weight,
  from: u8,
  distance: u8,
  time: u8,
) {
  sheets = Int(count) % 20 + 1
  start = Int(from) % (sheets + 1)
  goal = (start + 1 + Int(distance) % sheets) % (sheets + 1)
  expect_blue_gutter(sheets, weight.thickness, start + 1, goal + 1, spread_over(101, time))
}

test "none shows beside a cover as the first or the last sheet turns, or at a book's very middle" {
  (sheets, from, goal) = each((1, 1, 2), (2, 2, 1), (2, 2, 3), (3, 3, 4), (6, 1, 7), (6, 7, 1))
  expect_blue_gutter(sheets, 5.0, from, goal, each(0, 20, 40, 50, 60, 74, 100))
}

test "the end of a steep cover doesn't come through the few sheets that lie on it" {
  opening = each(2, 3, 4, 5, 6, 76, 77, 78, 79, 80)
  expect_blue_gutter(80, 0.5, opening, opening + 1, 0)
}
