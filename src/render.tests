// These tests look only at the finished pixels.
import ./book_file
import ./motion { Move }

const width = 120
const height = 90

// The inks are pure, so that no light can turn one into another.
table Ink | hex: Str  | channels: (Bool, Bool, Bool) {
  red     | "#ff0000" | (true, false, false)
  green   | "#00ff00" | (false, true, false)
  blue    | "#0000ff" | (false, false, true)
}

// One face has red at its top left, green at its top right and blue at its bottom left.
fn marked_book(face: Str) -> Book {
  book_file.parse("""
    pages 12
    pause 1 1
    cloth #808080
    draw {face}
      disc {Ink.red.hex} 50 60 16
      disc {Ink.green.hex} 110 60 16
      disc {Ink.blue.hex} 50 150 16
    """)
}

fn pixels_with(picture: [u8], ink: Ink) -> List<Vec2> {
  pixels = picture[picture.size - width * height * 3..]
  var found = List<Vec2>()
  for i in 0..width * height {
    if (pixels[3 * i] > 8, pixels[3 * i + 1] > 8, pixels[3 * i + 2] > 8) == ink.channels {
      found.push(vec2(F64(i % width), F64(i / width)))
    }
  }

  found
}

fn middle_of(pixels: [Vec2]) -> Vec2? {
  if pixels.is_empty() { return none }
  vec2(pixels.sum(pixel => pixel.x), pixels.sum(pixel => pixel.y)).scale(1.0 / F64(pixels.size))
}

fn find(picture: [u8], ink: Ink) -> Vec2? { middle_of(pixels_with(picture, ink)) }

fn marks(book: Book, pose: Pose) -> List<Vec2> {
  picture = ppm(book, pose, width, height)
  Ink.all.filter_map(ink => find(picture, ink))
}

test "a picture has a header, and three bytes for each pixel" {
  book = marked_book("1")
  picture = ppm(book, Pose.flat(book.binding, 1), 17, 21)
  expect picture.starts_with("P6\n17 21\n255\n") and picture.size == 13 + 17 * 21 * 3
}

test "a face shows at its own opening alone, on its own side, and the right way around" {
  (face, shown_at, place) = each(
    ("front", 0, "middle"),
    ("inside-front", 1, "left"),
    ("1", 1, "right"),
    ("2", 2, "left"),
    ("7", 4, "right"),
    ("12", 7, "left"),
    ("inside-back", 7, "right"),
    ("back", 8, "middle"),
  )
  book = marked_book(face)
  for opening in 0..=8 {
    found = marks(book, Pose.flat(book.binding, opening))
    expect found.size == if opening == shown_at { 3 } else { 0 }
    [red, green, blue] = found else continue
    expect green.x > red.x + 10.0 and blue.y > red.y + 10.0
    seen_at = if green.x < 60.0 { "left" } else if red.x > 60.0 { "right" } else { "middle" }
    expect seen_at == place
  }
}

test "a sheet in the air shows its odd page and then its even page, and neither is mirrored" {
  (from, to) = each((3, 4), (4, 3))
  (page, is_seen_from_right) = each(("5", true), ("6", false))
  book = marked_book(page)
  move = Move.toward(book.binding, from, to)
  for (ms, is_early) in [(250, true), (850, false)] {
    found = marks(book, move.pose(ms))
    is_on_right = is_early == (from < to)
    expect found.size == if is_on_right == is_seen_from_right { 3 } else { 0 }
    if found is [red, green, blue] { expect (green - red).cross(blue - red) > 0.0 }
  }
}

test "a line of text starts at the left, on either side of a leaf" {
  (face, opening) = each(("front", 0), ("3", 2), ("4", 3), ("back", 8))
  book = book_file.parse("""
    pages 12
    pause 1 1
    paper #000000  // A stroke is too thin to fill a pixel, and only black keeps its ink pure.
    cloth #000000
    draw {face}
      text {Ink.red.hex} 36 74 80 W -
      text {Ink.green.hex} 36 74 180 - W
      disc {Ink.blue.hex} 74 110 12
    """)
  [red, green, blue] = marks(book, Pose.flat(book.binding, opening)) else panic("an ink is missing")

  // Most of each line's ink is in its W.
  expect red.x < blue.x - 3.0 and green.x > blue.x + 3.0
}

test "the pages' edges shift from the right to the left as the book is read" {
  counts = [0, 25, 50, 75, 100].map(on_left => {
    // Only the edges are left in the paper's color.
    book = book_file.parse("""
      pages 200
      thickness 0.3
      pause 1 1
      paper {Ink.blue.hex}
      cloth #000000
      draw {if on_left == 0 { "inside-front" } else { "{2 * on_left}" }}
        rect #000000 -1 -1 150 212
      draw {if on_left == 100 { "inside-back" } else { "{2 * on_left + 1}" }}
        rect #000000 -1 -1 150 212
      """)
    picture = ppm(book, Pose.flat(book.binding, on_left + 1), width, height)

    // These columns cross the foot of each stack. How much of a fore edge shows depends on its
    // slope.
    edges = pixels_with(picture, :blue)
    (edges.count(pixel => 38.0 < pixel.x < 52.0), edges.count(pixel => 67.0 < pixel.x < 81.0))
  })

  expect counts[0].0 == 0 and counts[counts.size - 1].1 == 0
  for i in 1..counts.size {
    expect counts[i].0 > counts[i - 1].0 and counts[i].1 < counts[i - 1].1
  }
}

test "an upright leaf shades the page below it" {
  book = marked_book("back")
  from = each(0, 3)
  move = Move.toward(book.binding, from, from + 1)
  levels = [move.duration_ms() / 2, move.duration_ms()].map(ms => {
    pose = move.pose(ms)
    camera = Camera(pose, book.stock, vec2(F64(width), F64(height)))
    seen = camera.project(vec3(30.0, 160.0, 0.0))
    pixel = seen.y.to_int_clamped(0, height) * width + seen.x.to_int_clamped(0, width)
    Int(ppm(book, pose, width, height).last_items(width * height * 3)[3 * pixel])
  })

  expect levels[0] < 190 and levels[1] > 230
}

// The two are a hair apart then, so a coarse facet would let the lower one through.
test "a sheet that has just lifted, or nearly landed, hides the page below it" {
  (pages, thickness) = each((8, 0.01), (600, 0.15), (4000, 0.01))
  sheet = pages / 4
  book = book_file.parse("""
    pages {pages}
    thickness {thickness}
    stiffness 1
    pause 1 1
    draw {2 * sheet - 2}
      rect {Ink.green.hex} 0 20 148 170
    draw {2 * sheet + 1}
      rect {Ink.red.hex} 0 20 148 170
    """)
  move = Move.toward(book.binding, sheet, sheet + 1)
  margin = each(1, 10, 30)
  for (ms, hidden, shown) in [(margin, Ink.red, Ink.green), (1100 - margin, Ink.green, Ink.red)] {
    picture = ppm(book, move.pose(ms), width, height)
    expect find(picture, hidden) is none and find(picture, shown) is not none
  }
}
