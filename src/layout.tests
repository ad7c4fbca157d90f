import ./book_file

fn laid_out(pages: Int, lines: Str) -> Layout {
  book_file.parse("pages {pages}\npause 1 1\nsize 500 500\nthickness 0.01\n{lines}").layout
}

// The pages that the first drawing reaches. This also tries the blank side after an odd last page.
fn pages_reached(pages: Int, lines: Str) -> List<Int> {
  layout = laid_out(pages, lines)
  List.filled_by(pages + pages % 2, i => i + 1).filter(page => layout.reaching(:page(page)).has(0))
}

test "a range takes its pages, or those on one hand, even if that leaves none" {
  expect pages_reached(9, "draw 3-6") == [3, 4, 5, 6]
  expect pages_reached(9, "draw 2-9 right") == [3, 5, 7, 9]
  expect pages_reached(9, "draw 1-9 left") == [2, 4, 6, 8]
  expect pages_reached(9, "draw 3-3 left") == []
}

test "a range reaches no cover" {
  face = each(Face.front, Face.inside_front, Face.inside_back, Face.back)
  expect laid_out(4, "draw 1-4").reaching(face) == []
}

test "a range runs on from one section into the next" {
  expect pages_reached(2047, "draw 1022-1025") == [1022, 1023, 1024, 1025]
  expect pages_reached(2047, "draw 1-2047").size == 2047
  expect pages_reached(100_000, "draw 99999-100000") == [99_999, 100_000]
}

test "bare pages lose every range, wherever the line stands, and keep their own drawing" {
  expect pages_reached(9, "bare 2-6\ndraw 1-9\nbare 3-4\nbare 2\nbare 9") == [1, 7, 8]
  expect laid_out(9, "draw 4-4\ndraw 4\nbare 4\ndraw 1-9").reaching(:page(4)) == [1]
}

fn dot(x: Int) -> Text { "disc #000000 {x} 0 1" }

fn dots_on(layout: Layout, face: Face) -> List<F64> {
  layout.marks(face)
    .filter_map(mark => if mark.shape is :disc(center, _) { center.x } else { none })
}

test "whatever reaches a page is painted in the file's order" {
  lines = ["draw 1-4", dot(1), "bare 1", dot(2), "draw 3", dot(3), "draw 1-4", dot(4)]
  layout = laid_out(4, lines.join("\n"))
  expect dots_on(layout, :page(3)) == [1.0, 2.0, 3.0, 4.0]
  expect dots_on(layout, :page(2)) == [1.0, 2.0, 4.0]
}
