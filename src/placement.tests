// Which artwork shows where, and which way round, in the finished pixels.
import vectors { vec2 }
import ./binding { Binding }
import ./book { Book, Stock }
import ./book_file
import ./camera { Camera }
import ./curl { Leaf }
import ./geometry { Vec2 }
import ./helpers { turn_ms }
import ./motion { Move, Pose }
import ./pictures { Picture, height, paint, seen_at, width }
import ./spine { Spine }

// The inks are pure, so that no light can turn one into another.
table Ink | hex: Str  | channels: (Bool, Bool, Bool) {
  red     | "#ff0000" | (true, false, false)
  green   | "#00ff00" | (false, true, false)
  blue    | "#0000ff" | (false, false, true)
}

// One face has red at its top left, green at its top right and blue at its bottom left.
fn marked_book(face: Str) -> Book {
  book_file.parse("""
    pages 12
    pause 1 1
    cloth #808080
    draw {face}
      disc {Ink.red.hex} 50 60 16
      disc {Ink.green.hex} 110 60 16
      disc {Ink.blue.hex} 50 150 16
    """)
}

fn pixels_with(picture: Picture, ink: Ink) -> List<Vec2> {
  var found = List<Vec2>()
  for i, pixel in picture.pixels() {
    if (pixel.red > 8, pixel.green > 8, pixel.blue > 8) == ink.channels {
      found.push(vec2(F64(i % width), F64(i / width)))
    }
  }

  found
}

fn middle_of(pixels: [Vec2]) -> Vec2? {
  if pixels.is_empty() { return none }
  vec2(pixels.sum(pixel => pixel.x), pixels.sum(pixel => pixel.y)).scale(1.0 / F64(pixels.size))
}

fn find(picture: Picture, ink: Ink) -> Vec2? { middle_of(pixels_with(picture, ink)) }

fn marks(book: Book, pose: Pose) -> List<Vec2> {
  picture = paint(book, pose)
  Ink.all.filter_map(ink => find(picture, ink))
}

test "a face shows at its own opening alone, on its own side, and the right way around" {
  (face, shown_at, place) = each(
    ("front", 0, "middle"),
    ("inside-front", 1, "left"),
    ("1", 1, "right"),
    ("2", 2, "left"),
    ("7", 4, "right"),
    ("12", 7, "left"),
    ("inside-back", 7, "right"),
    ("back", 8, "middle"),
  )
  book = marked_book(face)
  for opening in 0..=8 {
    found = marks(book, Pose.flat(book.binding, opening))
    expect found.size == if opening == shown_at { 3 } else { 0 }
    [red, green, blue] = found else continue
    expect green.x > red.x + 10.0 and blue.y > red.y + 10.0
    seen_at = if green.x < 60.0 { "left" } else if red.x > 60.0 { "right" } else { "middle" }
    expect seen_at == place
  }
}

test "a mark is where it was drawn, on a page of any size and stiffness" {
  (wide, high, stiffness) = each((300.0, 120.0, 1), (100.0, 250.0, 10), (30.0, 30.0, 4))
  (x, y) = (0.7 * wide, 0.75 * high)

  // The spine is at an odd page's left, and at an even page's right.
  (page, out, ms) = each((5, x, 0), (5, x, 300), (6, wide - x, 800), (6, wide - x, turn_ms))
  book = book_file.parse("""
    pages 12
    pause 1 1
    size {wide} {high}
    stiffness {stiffness}
    paper #000000
    cloth #000000
    draw {page}
      disc {Ink.red.hex} {x} {y} {0.1 * min(wide, high)}
    """)
  pose = Move.toward(book.binding, 3, 4).pose(ms)
  found = find(paint(book, pose), :red) else panic("the mark isn't in sight")
  expect (found - seen_at(book, pose, 3, out, high - y)).length() < 1.0
}

test "a facing mark is as far from the gutter on both sides of a sheet, at rest or in the air" {
  wide = each(120.0, 200.0)
  ms = each(0, 300, 800, turn_ms)
  book = book_file.parse("""
    pages 12
    pause 1 1
    paper #000000
    cloth #000000
    draw 5-6 facing
      rect {Ink.red.hex} 80 140 30 30
      text {Ink.green.hex} 40 70 90 H
    size {wide} 210
    """)
  pose = Move.toward(book.binding, 3, 4).pose(ms)
  picture = paint(book, pose)
  for (ink, out, up) in [(Ink.red, 95.0, 55.0), (Ink.green, 70.0, 140.0)] {
    found = find(picture, ink) else panic("the mark isn't in sight")
    expect (found - seen_at(book, pose, 3, out, up)).length() < 1.0
  }
}

test "a cover in the air shows its own two faces, and neither is mirrored" {
  (face, cover, is_seen_from_right) = each(
    ("front", 0, true),
    ("inside-front", 0, false),
    ("inside-back", 7, true),
    ("back", 7, false),
  )
  book = marked_book(face)
  for (ms, is_on_right) in [(400, true), (1100, false)] {
    found = marks(book, Move.toward(book.binding, cover, cover + 1).pose(ms))
    expect found.size == if is_on_right == is_seen_from_right { 3 } else { 0 }
    if found is [red, green, blue] { expect (green - red).cross(blue - red) > 0.0 }
  }
}

test "a face with no drawing has the color of its paper or its cloth" {
  book = book_file.parse("pages 3\npause 1 1\npaper {Ink.green.hex}\ncloth {Ink.red.hex}")

  // The last sheet's back is blank, and lies on the left at opening 3.
  for (opening, x, ink) in [
    (0, 60.0, Ink.red),
    (1, 35.0, :green),
    (1, 85.0, :green),
    (3, 35.0, :green),
    (3, 85.0, :green),
    (4, 60.0, :red),
  ] {
    picture = paint(book, Pose.flat(book.binding, opening))
    expect pixels_with(picture, ink).has(vec2(x, 55.0))
  }
}

test "a sheet in the air shows its odd page and then its even page, and neither is mirrored" {
  (from, to) = each((3, 4), (4, 3))
  (page, is_seen_from_right) = each(("5", true), ("6", false))
  book = marked_book(page)
  move = Move.toward(book.binding, from, to)
  for (ms, is_early) in [(250, true), (850, false)] {
    found = marks(book, move.pose(ms))
    is_on_right = is_early == (from < to)
    expect found.size == if is_on_right == is_seen_from_right { 3 } else { 0 }
    if found is [red, green, blue] { expect (green - red).cross(blue - red) > 0.0 }
  }
}

// An 80-page book, in which only the pages have any color.
fn inked_book(draw: fn(Int) -> Text) -> Book {
  drawings = List.filled_by(80, i => "draw {i + 1}\n{draw(i + 1)}\n")
  book_file.parse("pages 80\npause 1 1\npaper #000000\ncloth #000000\n{drawings.join("")}")
}

// This row of pixels crosses every leaf.
const cross_row = 48

// A pixel that mixes two inks has none.
fn inks_across(book: Book, pose: Pose) -> List<Ink?> {
  picture = paint(book, pose)
  var inks = List<Ink?>.filled(width, none)
  for ink in Ink.all {
    for pixel in pixels_with(picture, ink) {
      if pixel.y == F64(cross_row) { inks[pixel.x.to_int_clamped(0, width - 1)] = ink }
    }
  }

  inks
}

// Each of four pictures gives one digit of the pages' numbers, in base three.
fn pages_across(pose: Pose) -> List<Int?> {
  var pages = List<Int?>.filled(width, 0)
  for unit in [1, 3, 9, 27] {
    book = inked_book(page => "rect {Ink.all[page / unit % 3].hex} 0 0 148 210")
    for x, ink in inks_across(book, pose) {
      pages[x] = if (pages[x], ink) is (some(rest), some(digit)) {
        rest + Int(digit) * unit
      } else {
        none
      }
    }
  }

  pages
}

// What `pages_across` should find. It follows each sheet's curve along the row, with no triangles.
fn nearest_pages(pose: Pose) -> List<Int?> {
  stock = Stock {}
  camera = Camera(pose, stock, vec2(F64(width), F64(height)))
  var pages = List<Int?>.filled(width, none), nearness = List.filled(width, 0.0)
  for sheet in pose.left - 1..=pose.left + pose.air.size {
    leaf = Leaf(pose, stock, Spine(pose, stock), sheet)
    var up = 105.0
    for step in 0..=300 {
      out = stock.width * F64(step) / 300.0
      for _ in 0..3 {
        up += 3.0 * (camera.project(leaf.at(out, up).position).y - F64(cross_row) - 0.5)
      }

      spot = leaf.at(out, up)
      seen = camera.project(spot.position)
      x = seen.x.to_int_clamped(0, width - 1)
      if (seen.x - F64(x)).is_near(0.5, 0.3)
          and 0.0 <= up <= stock.height
          and seen.z > nearness[x] {
        nearness[x] = seen.z
        pages[x] = if spot.normal.dot(camera.eye - spot.position) > 0.0 {
          2 * sheet - 1
        } else {
          2 * sheet
        }
      }
    }
  }

  pages
}

test "a riffle shows its pages in the book's order, and none is mirrored" {
  (from, to) = each((3, 11), (11, 3), (2, 39), (39, 2))
  move = Move.toward(Binding { pages: 80 }, from, to)
  pose = move.pose(move.duration_ms() * each(2, 3) / 5)
  pages = pages_across(pose)
  seen = pages.filter_map(page => page)

  // The even pages are on the left and the odd ones on the right, and the sheets come in order.
  sheets = seen.map(page => (page + 1) / 2)
  expect sheets.is_sorted() and seen.map(page => page % 2).is_sorted()

  // Two sheets can be less than a pixel apart, but most have to be in sight.
  expect Set.of(sheets).size >= max(pose.air.size * 2 / 3, 4)

  // At each end of the row, a sliver of a page can tint a pixel whose middle it doesn't reach.
  var compared = 0
  for x, nearest in nearest_pages(pose) {
    if pages[x] is none or nearest is none { continue }
    expect pages[x] == nearest
    compared += 1
  }

  expect compared >= max(seen.size - 2, 60)

  // Every page is red, green and blue from left to right as it's read.
  striped = inked_book(_ => {
    Ink.all.map(ink => "rect {ink.hex} {Int(ink) * 50} 0 50 210").join("\n")
  })

  inks = inks_across(striped, pose)
  for page in Set.of(seen) {
    stripes = List.filled_by(width, x => if pages[x] == page { inks[x] } else { none })
    expect stripes.filter_map(ink => ink.map(each => Int(each))).is_sorted()
  }
}

test "a spread runs through the gutter in order, with no gap, beside a page or a cover" {
  (face, opening) = each(("inside-front", 1), ("7", 4), ("inside-back", 7))
  book = book_file.parse("""
    pages 12
    pause 1 1
    paper #000000
    cloth #000000
    draw spread {face}
      rect {Ink.red.hex} 0 0 118 210
      rect {Ink.green.hex} 118 0 60 210
      rect {Ink.blue.hex} 178 0 118 210
    """)
  pose = Pose.flat(book.binding, opening)
  inks = inks_across(book, pose)
  expect inks.filter_map(ink => ink.map(each => Int(each))).is_sorted()

  // The first and the last pixel of each ink.
  [red, green, blue] = Ink.all.filter_map(ink => {
    (try inks.find(ink), try inks.find_last_where(each => each == ink))
  }) else panic("an ink is missing")

  expect inks[green.0..=green.1].all(ink => ink == :green)

  // The green reaches 30 mm each way from the gutter, and mixes with the next ink there.
  for (leaf, before, after) in [(opening - 1, red, green), (opening, green, blue)] {
    edge = seen_at(book, pose, leaf, 30.0, 130.0).x
    expect (F64(before.1 + after.0) / 2.0).is_near(edge, 0.75)
  }
}

test "a line of text starts at the left, on either side of a leaf" {
  (face, opening) = each(("front", 0), ("3", 2), ("4", 3), ("back", 8))
  book = book_file.parse("""
    pages 12
    pause 1 1
    paper #000000  // A stroke is too thin to fill a pixel, and only black keeps its ink pure.
    cloth #000000
    draw {face}
      text {Ink.red.hex} 36 74 80 W -
      text {Ink.green.hex} 36 74 180 - W
      disc {Ink.blue.hex} 74 110 12
    """)
  [red, green, blue] = marks(book, Pose.flat(book.binding, opening)) else panic("an ink is missing")

  // Most of each line's ink is in its W.
  expect red.x < blue.x - 3.0 and green.x > blue.x + 3.0
}

test "facing words start at the left on both sides of a sheet, at rest or in the air" {
  book = book_file.parse("""
    pages 12
    pause 1 1
    paper #000000
    cloth #000000
    draw 5-6 facing
      text {Ink.red.hex} 30 90 80 W -
      text {Ink.green.hex} 30 90 180 - W
      disc {Ink.blue.hex} 90 110 12
    """)
  pose = Move.toward(book.binding, 3, 4).pose(each(0, 250, 850, turn_ms))
  [red, green, blue] = marks(book, pose) else panic("an ink is missing")
  expect red.x < blue.x - 2.0 and green.x > blue.x + 2.0
}

test "the pages' edges shift from the right to the left as the book is read" {
  counts = [0, 25, 50, 75, 100].map(on_left => {
    // Only the edges are left in the paper's color.
    book = book_file.parse("""
      pages 200
      thickness 0.3
      pause 1 1
      paper {Ink.blue.hex}
      cloth #000000
      draw {if on_left == 0 { "inside-front" } else { "{2 * on_left}" }}
        rect #000000 -1 -1 150 212
      draw {if on_left == 100 { "inside-back" } else { "{2 * on_left + 1}" }}
        rect #000000 -1 -1 150 212
      """)
    picture = paint(book, Pose.flat(book.binding, on_left + 1))

    // These columns cross the foot of each stack. How much of a fore edge shows depends on its
    // slope.
    edges = pixels_with(picture, :blue)
    (edges.count(pixel => 38.0 < pixel.x < 52.0), edges.count(pixel => 67.0 < pixel.x < 81.0))
  })

  expect counts[0].0 == 0 and counts[counts.size - 1].1 == 0
  for i in 1..counts.size {
    expect counts[i].0 > counts[i - 1].0 and counts[i].1 < counts[i - 1].1
  }
}

// The two are a hair apart then, so a coarse facet would let the lower one through.
test "a sheet that has just lifted, or nearly landed, hides the page below it" {
  (pages, thickness) = each((8, 0.01), (600, 0.15), (4000, 0.01))
  sheet = pages / 4
  book = book_file.parse("""
    pages {pages}
    thickness {thickness}
    stiffness 1
    pause 1 1
    draw {2 * sheet - 2}
      rect {Ink.green.hex} 0 20 148 170
    draw {2 * sheet + 1}
      rect {Ink.red.hex} 0 20 148 170
    """)
  move = Move.toward(book.binding, sheet, sheet + 1)
  margin = each(1, 10, 30)
  for (ms, hidden, shown) in [
    (margin, Ink.red, Ink.green),
    (turn_ms - margin, Ink.green, Ink.red),
  ] {
    picture = paint(book, move.pose(ms))
    expect find(picture, hidden) is none and find(picture, shown) is not none
  }
}
