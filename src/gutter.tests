// Two pages that lie open side by side have to meet, so that a spread is one picture.
import ./book_file
import ./film { Film }
import ./render

test "a blue spread is blue across the gutter, in a pause and in a turn" {
  (thickness, frame) = each((2.0, 117), (5.0, 150), (0.2, 117))
  book = book_file.parse("""
    pages 12
    thickness {thickness}
    cloth #00ff00
    pause 6 1
    pause 8 1
    draw spread 6
      rect #0000ff 0 0 296 210
    draw spread 8
      rect #0000ff 0 0 296 210
    """)
  pose = Film.plan(book.binding, book.pauses, 24).pose(frame - 1)
  row = render.ppm(book, pose, 800, 600).last_items(3 * 800 * 200)
  for column in 380..420 {
    expect row[3 * column + 1] <= 10 and row[3 * column + 2] > 50
  }
}
