import ./book_file
import ./footprint { Footprint }
import ./helpers { Format, square, written }
import ./model

fn laid_out(pages: Int, lines: Str) -> Layout {
  book_file.parse("pages {pages}\npause 1 1\nsize 500 500\nthickness 0.01\n{lines}").layout
}

// The pages that the first drawing reaches. This also tries the blank side after an odd last page.
fn pages_reached(pages: Int, lines: Str) -> List<Int> {
  layout = laid_out(pages, lines)
  List.filled_by(pages + pages % 2, i => i + 1).filter(page => layout.reaching(:page(page)).has(0))
}

test "a range takes its pages, or those on one hand, even if that leaves none" {
  expect pages_reached(9, "draw 3-6") == [3, 4, 5, 6]
  expect pages_reached(9, "draw 2-9 right") == [3, 5, 7, 9]
  expect pages_reached(9, "draw 1-9 left") == [2, 4, 6, 8]
  expect pages_reached(9, "draw 3-3 left") == []
}

test "a range reaches no cover" {
  face = each(Face.front, Face.inside_front, Face.inside_back, Face.back)
  expect laid_out(4, "draw 1-4").reaching(face) == []
}

test "a range runs on from one section into the next" {
  expect pages_reached(2047, "draw 1022-1025") == [1022, 1023, 1024, 1025]
  expect pages_reached(2047, "draw 1-2047").size == 2047
  expect pages_reached(100_000, "draw 99999-100000") == [99_999, 100_000]
}

test "bare pages lose every range, wherever the line stands, and keep their own drawing" {
  expect pages_reached(9, "bare 2-6\ndraw 1-9\nbare 3-4\nbare 2\nbare 9") == [1, 7, 8]
  expect laid_out(9, "draw 4-4\ndraw 4\nbare 4\ndraw 1-9").reaching(:page(4)) == [1]
}

fn dot(x: Int) -> Text { "disc #000000 {x} 0 1" }

fn dots_on(layout: Layout, face: Face) -> List<F64> {
  layout.marks(face, 500.0)
    .filter_map(mark => if mark.shape is :disc(center, _) { center.x } else { none })
}

test "whatever reaches a page is painted in the file's order" {
  lines = ["draw 1-4", dot(1), "bare 1", dot(2), "draw 3", dot(3), "draw 1-4", dot(4)]
  layout = laid_out(4, lines.join("\n"))
  expect dots_on(layout, :page(3)) == [1.0, 2.0, 3.0, 4.0]
  expect dots_on(layout, :page(2)) == [1.0, 2.0, 4.0]
}

test "a spread reaches the two faces that lie open with its own, even bare ones" {
  (pages, word, left, right) = each(
    (4, "inside-front", Face.inside_front, Face.page(1)),
    (1, "1", Face.inside_front, Face.page(1)),
    (4, "2", Face.page(2), Face.page(3)),
    (5, "5", Face.page(4), Face.page(5)),
    (4, "4", Face.page(4), Face.inside_back),
    (2048, "inside-back", Face.page(2048), Face.inside_back),
  )
  layout = laid_out(pages, "bare 1-{pages}\ndraw spread {word}\n{dot(510)}")
  binding = Binding { pages }
  for leaf in 0..binding.leaves() {
    for face in [binding.face(leaf, :recto), binding.face(leaf, :verso)] {
      expected: List<F64> = if face == left { [510.0] } else if face == right { [10.0] } else { [] }
      expect dots_on(layout, face) == expected
    }
  }
}

test "the halves of a spread join into the picture that one wide page would have" (
  x: u8,
  reach: u8,
  face: Hand,
) {
  (a, b) = (F64(x) / 2.0 + 30.0, F64(reach) / 4.0 + 1.0)
  shapes = """
    rect #ff0000 {a} 10 {b} 10
    disc #00ff00 {a} 40 {b}
    ring #0000ff 2 {a} 40 {b}
    polygon #000000 {a} 60 {200.0 - a} 70 {a} 80
    line #ffff00 3 {a} 85 {a + b} 95
    text #ff00ff 12 {a} 100 Across
    """

  // The size comes last, since the gutter has to follow it wherever it stands.
  [halves, whole] = [
    "draw spread {Int(face) + 2}\n{shapes}\nsize 100 110",
    "draw 1\n{shapes}\nsize 200 110",
  ].map(lines => book_file.parse("pages 4\npause 1 1\n{lines}")) else panic("there are two books")

  (left, right, wide) =
    (halves.artwork(:page(2)), halves.artwork(:page(3)), whole.artwork(:page(1)))
  for (half, from) in [(left, 0.0), (right, 100.0)] {
    for y in [15.0, 40.0, 70.0, 90.0, 94.0] {
      // A pixel sees only its own page, so the last at each edge is a small one.
      for column in 0..=100 {
        (at, size) = (F64(column).clamp(0.001, 99.999), if column % 100 == 0 { 0.001 } else { 1.0 })
        seen = half.color_at(vec2(at, y), square(size))
        wanted = wide.color_at(vec2(from + at, y), square(size))
        expect (seen.r - wanted.r).abs() + (seen.g - wanted.g).abs() + (seen.b - wanted.b).abs()
          < 1e-5
      }
    }
  }
}

test "each # becomes the page's number before centering, and needs one" {
  layout = laid_out(16, """
    draw 1-16
      text #000000 8 50 20 -#-#
      text #000000 8 50 40 Head
    draw 4
      text #000000 8 50 60 #
    number 1-4 roman
    number 5-6 none
    """)
  (page, lines) =
    each((4, ["-IV-IV", "HEAD", "IV"]), (5, ["", "HEAD", ""]), (16, ["-10-10", "HEAD", ""]))
  var expected = List<Shape>()
  for row, words in lines {
    expected.append(written(words, vec2(50.0, 20.0 * F64(row + 1)), 8.0))
  }

  expect layout.marks(:page(page), 500.0).map(mark => mark.shape) == expected
}

test "a facing range is reflected on its even pages, alone or not, and nothing else is" {
  lines = [
    "draw 1-7 facing",
    dot(1),
    "draw 1-8",
    dot(2),
    "draw 4-4 facing",
    dot(3),
    "draw 4",
    dot(4),
    "bare 5-6",
  ]
  layout = laid_out(8, lines.join("\n"))
  expect dots_on(layout, :page(3)) == [1.0, 2.0]
  expect dots_on(layout, :page(4)) == [499.0, 2.0, 497.0, 4.0]
  expect dots_on(layout, :page(6)) == []
  expect dots_on(layout, :page(7)) == [1.0, 2.0]
  expect dots_on(layout, :page(8)) == [2.0]
  expect pages_reached(3, "draw 1-3 facing") == [1, 2, 3]
}

test "a tab at a right page's outer edge is at a left page's too" {
  layout = laid_out(2, "draw 1-2 facing\nrect #2f7f9e 138 20 10 30")
  (page, x) = each((1, 138.0), (2, 0.0))
  expect layout.marks(:page(page), 148.0).map(mark => mark.shape)
    == [:rect(vec2(x, 20.0), vec2(10.0, 30.0))]
}

// This asks nothing of how shapes are reflected. It finds each point as the painter does, by its
// distance from the spine. The shapes may run off any edge, and a rectangle may be fine or wide.
test "a facing shape's ink is as far from the gutter on both hands" (
  format: Format,
  start: u8,
  reach: u8,
  pixel_size: u8,
) {
  (wide, high) = (format.width, format.height)
  (x, size) = (wide * (F64(start) - 27.3) / 200.0, wide * F64(reach) / 250.0)
  y = high / 2.0
  pixel = square(wide * F64(Int(pixel_size) + 1) / 5000.0)
  mirrored = Footprint { ..pixel, across: -pixel.across }
  for shape in [
    "rect #000000 {x} {y - 1.0} {size} 3",
    "disc #000000 {x} {y} {size}",
    "ring #000000 {wide / 30.0} {x} {y} {size}",
    "polygon #000000 {x} 0 {x + size} {y} {x} {high}",
    "line #000000 {wide / 30.0} {x} 0 {x + size} {y} {wide} {high}",
  ] {
    book = book_file.parse("pages 4\npause 1 1\ndraw 2-3 facing\n{shape}\nsize {wide} {high}")
    (left, right) = (book.artwork(:page(2)), book.artwork(:page(3)))
    for up in [0.3 * high, y, y + 0.9] {
      for step in 0..=100 {
        place = vec2(wide * F64(step) / 100.0, up)
        on_left = left.color_at(model.artwork_point(place, :verso, book.stock), mirrored)
        on_right = right.color_at(model.artwork_point(place, :recto, book.stock), pixel)
        expect (on_left.r - on_right.r).abs() < 1e-5
      }
    }
  }
}

test "facing words move to the other side, and don't read mirrored" {
  layout = laid_out(14, "draw 1-14 facing\ntext #000000 8 450 20 Leaf #\nnumber 13-14 none")
  (page, words, x) = each((9, "LEAF 9", 450.0), (12, "LEAF 12", 50.0), (14, "", 50.0))
  expect layout.marks(:page(page), 500.0).map(mark => mark.shape)
    == written(words, vec2(x, 20.0), 8.0)
}
