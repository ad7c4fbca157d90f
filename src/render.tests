// These tests look only at the finished pixels.
import math { pi }
import ./binding { Binding }
import ./book { Stock }
import ./book_file
import ./curl { Leaf }
import ./helpers { spread_over, turn_ms }
import ./motion { Gait, Move }
import ./pictures { Picture, camera_for, height, paint, width }
import ./spine { Spine }

// The inks are pure, so that no light can turn one into another.
table Ink | hex: Str  | channels: (Bool, Bool, Bool) {
  red     | "#ff0000" | (true, false, false)
  green   | "#00ff00" | (false, true, false)
  blue    | "#0000ff" | (false, false, true)
}

// One face has red at its top left, green at its top right and blue at its bottom left.
fn marked_book(face: Str) -> Book {
  book_file.parse("""
    pages 12
    pause 1 1
    cloth #808080
    draw {face}
      disc {Ink.red.hex} 50 60 16
      disc {Ink.green.hex} 110 60 16
      disc {Ink.blue.hex} 50 150 16
    """)
}

fn pixels_with(picture: Picture, ink: Ink) -> List<Vec2> {
  var found = List<Vec2>()
  for i, pixel in picture.pixels() {
    if (pixel.red > 8, pixel.green > 8, pixel.blue > 8) == ink.channels {
      found.push(vec2(F64(i % width), F64(i / width)))
    }
  }

  found
}

fn middle_of(pixels: [Vec2]) -> Vec2? {
  if pixels.is_empty() { return none }
  vec2(pixels.sum(pixel => pixel.x), pixels.sum(pixel => pixel.y)).scale(1.0 / F64(pixels.size))
}

fn find(picture: Picture, ink: Ink) -> Vec2? { middle_of(pixels_with(picture, ink)) }

fn marks(book: Book, pose: Pose) -> List<Vec2> {
  picture = paint(book, pose)
  Ink.all.filter_map(ink => find(picture, ink))
}

test "a picture has a header, and three bytes for each pixel" {
  book = marked_book("1")
  picture = ppm(book, Pose.flat(book.binding, 1), 17, 21)
  expect picture.starts_with("P6\n17 21\n255\n") and picture.size == 13 + 17 * 21 * 3
}

test "a face shows at its own opening alone, on its own side, and the right way around" {
  (face, shown_at, place) = each(
    ("front", 0, "middle"),
    ("inside-front", 1, "left"),
    ("1", 1, "right"),
    ("2", 2, "left"),
    ("7", 4, "right"),
    ("12", 7, "left"),
    ("inside-back", 7, "right"),
    ("back", 8, "middle"),
  )
  book = marked_book(face)
  for opening in 0..=8 {
    found = marks(book, Pose.flat(book.binding, opening))
    expect found.size == if opening == shown_at { 3 } else { 0 }
    [red, green, blue] = found else continue
    expect green.x > red.x + 10.0 and blue.y > red.y + 10.0
    seen_at = if green.x < 60.0 { "left" } else if red.x > 60.0 { "right" } else { "middle" }
    expect seen_at == place
  }
}

// Where a point of a leaf is in the picture, as `find` counts pixels.
fn seen_at(book: Book, pose: Pose, leaf: Int, out: F64, up: F64) -> Vec2 {
  spot = Leaf(pose, book.stock, Spine(pose, book.stock), leaf).at(out, up)
  camera_for(book, pose).project(spot.position).xy() - vec2(0.5, 0.5)
}

test "a mark is where it was drawn, on a page of any size and stiffness" {
  (wide, high, stiffness) = each((300.0, 120.0, 1), (100.0, 250.0, 10), (30.0, 30.0, 4))
  (x, y) = (0.7 * wide, 0.75 * high)

  // The spine is at an odd page's left, and at an even page's right.
  (page, out, ms) = each((5, x, 0), (5, x, 300), (6, wide - x, 800), (6, wide - x, turn_ms))
  book = book_file.parse("""
    pages 12
    pause 1 1
    size {wide} {high}
    stiffness {stiffness}
    paper #000000
    cloth #000000
    draw {page}
      disc {Ink.red.hex} {x} {y} {0.1 * min(wide, high)}
    """)
  pose = Move.toward(book.binding, 3, 4).pose(ms)
  found = find(paint(book, pose), :red) else panic("the mark isn't in sight")
  expect (found - seen_at(book, pose, 3, out, high - y)).length() < 1.0
}

test "a facing mark is as far from the gutter on both sides of a sheet, at rest or in the air" {
  wide = each(120.0, 200.0)
  ms = each(0, 300, 800, turn_ms)
  book = book_file.parse("""
    pages 12
    pause 1 1
    paper #000000
    cloth #000000
    draw 5-6 facing
      rect {Ink.red.hex} 80 140 30 30
      text {Ink.green.hex} 40 70 90 H
    size {wide} 210
    """)
  pose = Move.toward(book.binding, 3, 4).pose(ms)
  picture = paint(book, pose)
  for (ink, out, up) in [(Ink.red, 95.0, 55.0), (Ink.green, 70.0, 140.0)] {
    found = find(picture, ink) else panic("the mark isn't in sight")
    expect (found - seen_at(book, pose, 3, out, up)).length() < 1.0
  }
}

test "a cover in the air shows its own two faces, and neither is mirrored" {
  (face, cover, is_seen_from_right) = each(
    ("front", 0, true),
    ("inside-front", 0, false),
    ("inside-back", 7, true),
    ("back", 7, false),
  )
  book = marked_book(face)
  for (ms, is_on_right) in [(400, true), (1100, false)] {
    found = marks(book, Move.toward(book.binding, cover, cover + 1).pose(ms))
    expect found.size == if is_on_right == is_seen_from_right { 3 } else { 0 }
    if found is [red, green, blue] { expect (green - red).cross(blue - red) > 0.0 }
  }
}

test "a face with no drawing has the color of its paper or its cloth" {
  book = book_file.parse("pages 3\npause 1 1\npaper {Ink.green.hex}\ncloth {Ink.red.hex}")

  // The last sheet's back is blank, and lies on the left at opening 3.
  for (opening, x, ink) in [
    (0, 60.0, Ink.red),
    (1, 35.0, :green),
    (1, 85.0, :green),
    (3, 35.0, :green),
    (3, 85.0, :green),
    (4, 60.0, :red),
  ] {
    picture = paint(book, Pose.flat(book.binding, opening))
    expect pixels_with(picture, ink).has(vec2(x, 55.0))
  }
}

test "a sheet in the air shows its odd page and then its even page, and neither is mirrored" {
  (from, to) = each((3, 4), (4, 3))
  (page, is_seen_from_right) = each(("5", true), ("6", false))
  book = marked_book(page)
  move = Move.toward(book.binding, from, to)
  for (ms, is_early) in [(250, true), (850, false)] {
    found = marks(book, move.pose(ms))
    is_on_right = is_early == (from < to)
    expect found.size == if is_on_right == is_seen_from_right { 3 } else { 0 }
    if found is [red, green, blue] { expect (green - red).cross(blue - red) > 0.0 }
  }
}

// An 80-page book, in which only the pages have any color.
fn inked_book(draw: fn(Int) -> Text) -> Book {
  drawings = List.filled_by(80, i => "draw {i + 1}\n{draw(i + 1)}\n")
  book_file.parse("pages 80\npause 1 1\npaper #000000\ncloth #000000\n{drawings.join("")}")
}

// This row of pixels crosses every leaf.
const cross_row = 48

// A pixel that mixes two inks has none.
fn inks_across(book: Book, pose: Pose) -> List<Ink?> {
  picture = paint(book, pose)
  var inks = List<Ink?>.filled(width, none)
  for ink in Ink.all {
    for pixel in pixels_with(picture, ink) {
      if pixel.y == F64(cross_row) { inks[pixel.x.to_int_clamped(0, width - 1)] = ink }
    }
  }

  inks
}

// Each of four pictures gives one digit of the pages' numbers, in base three.
fn pages_across(pose: Pose) -> List<Int?> {
  var pages = List<Int?>.filled(width, 0)
  for unit in [1, 3, 9, 27] {
    book = inked_book(page => "rect {Ink.all[page / unit % 3].hex} 0 0 148 210")
    for x, ink in inks_across(book, pose) {
      pages[x] = if (pages[x], ink) is (some(rest), some(digit)) {
        rest + Int(digit) * unit
      } else {
        none
      }
    }
  }

  pages
}

// What `pages_across` should find. It follows each sheet's curve along the row, with no triangles.
fn nearest_pages(pose: Pose) -> List<Int?> {
  stock = Stock {}
  camera = Camera(pose, stock, vec2(F64(width), F64(height)))
  var pages = List<Int?>.filled(width, none), nearness = List.filled(width, 0.0)
  for sheet in pose.left - 1..=pose.left + pose.air.size {
    leaf = Leaf(pose, stock, Spine(pose, stock), sheet)
    var up = 105.0
    for step in 0..=300 {
      out = stock.width * F64(step) / 300.0
      for _ in 0..3 {
        up += 3.0 * (camera.project(leaf.at(out, up).position).y - F64(cross_row) - 0.5)
      }

      spot = leaf.at(out, up)
      seen = camera.project(spot.position)
      x = seen.x.to_int_clamped(0, width - 1)
      if (seen.x - F64(x)).is_near(0.5, 0.3)
          and 0.0 <= up <= stock.height
          and seen.z > nearness[x] {
        nearness[x] = seen.z
        pages[x] = if spot.normal.dot(camera.eye - spot.position) > 0.0 {
          2 * sheet - 1
        } else {
          2 * sheet
        }
      }
    }
  }

  pages
}

test "a riffle shows its pages in the book's order, and none is mirrored" {
  (from, to) = each((3, 11), (11, 3), (2, 39), (39, 2))
  move = Move.toward(Binding { pages: 80 }, from, to)
  pose = move.pose(move.duration_ms() * each(2, 3) / 5)
  pages = pages_across(pose)
  seen = pages.filter_map(page => page)

  // The even pages are on the left and the odd ones on the right, and the sheets come in order.
  sheets = seen.map(page => (page + 1) / 2)
  expect sheets.is_sorted() and seen.map(page => page % 2).is_sorted()

  // Two sheets can be less than a pixel apart, but most have to be in sight.
  expect Set.of(sheets).size >= max(pose.air.size * 2 / 3, 4)

  // At each end of the row, a sliver of a page can tint a pixel whose middle it doesn't reach.
  var compared = 0
  for x, nearest in nearest_pages(pose) {
    if pages[x] is none or nearest is none { continue }
    expect pages[x] == nearest
    compared += 1
  }

  expect compared >= max(seen.size - 2, 60)

  // Every page is red, green and blue from left to right as it's read.
  striped = inked_book(_ => {
    Ink.all.map(ink => "rect {ink.hex} {Int(ink) * 50} 0 50 210").join("\n")
  })

  inks = inks_across(striped, pose)
  for page in Set.of(seen) {
    stripes = List.filled_by(width, x => if pages[x] == page { inks[x] } else { none })
    expect stripes.filter_map(ink => ink.map(each => Int(each))).is_sorted()
  }
}

test "a spread runs through the gutter in order, with no gap, beside a page or a cover" {
  (face, opening) = each(("inside-front", 1), ("7", 4), ("inside-back", 7))
  book = book_file.parse("""
    pages 12
    pause 1 1
    paper #000000
    cloth #000000
    draw spread {face}
      rect {Ink.red.hex} 0 0 118 210
      rect {Ink.green.hex} 118 0 60 210
      rect {Ink.blue.hex} 178 0 118 210
    """)
  pose = Pose.flat(book.binding, opening)
  inks = inks_across(book, pose)
  expect inks.filter_map(ink => ink.map(each => Int(each))).is_sorted()

  // The first and the last pixel of each ink.
  [red, green, blue] = Ink.all.filter_map(ink => {
    (try inks.find(ink), try inks.find_last_where(each => each == ink))
  }) else panic("an ink is missing")

  expect inks[green.0..=green.1].all(ink => ink == :green)

  // The green reaches 30 mm each way from the gutter, and mixes with the next ink there.
  for (leaf, before, after) in [(opening - 1, red, green), (opening, green, blue)] {
    edge = seen_at(book, pose, leaf, 30.0, 130.0).x
    expect (F64(before.1 + after.0) / 2.0).is_near(edge, 0.75)
  }
}

test "a line of text starts at the left, on either side of a leaf" {
  (face, opening) = each(("front", 0), ("3", 2), ("4", 3), ("back", 8))
  book = book_file.parse("""
    pages 12
    pause 1 1
    paper #000000  // A stroke is too thin to fill a pixel, and only black keeps its ink pure.
    cloth #000000
    draw {face}
      text {Ink.red.hex} 36 74 80 W -
      text {Ink.green.hex} 36 74 180 - W
      disc {Ink.blue.hex} 74 110 12
    """)
  [red, green, blue] = marks(book, Pose.flat(book.binding, opening)) else panic("an ink is missing")

  // Most of each line's ink is in its W.
  expect red.x < blue.x - 3.0 and green.x > blue.x + 3.0
}

test "facing words start at the left on both sides of a sheet, at rest or in the air" {
  book = book_file.parse("""
    pages 12
    pause 1 1
    paper #000000
    cloth #000000
    draw 5-6 facing
      text {Ink.red.hex} 30 90 80 W -
      text {Ink.green.hex} 30 90 180 - W
      disc {Ink.blue.hex} 90 110 12
    """)
  pose = Move.toward(book.binding, 3, 4).pose(each(0, 250, 850, turn_ms))
  [red, green, blue] = marks(book, pose) else panic("an ink is missing")
  expect red.x < blue.x - 2.0 and green.x > blue.x + 2.0
}

test "the pages' edges shift from the right to the left as the book is read" {
  counts = [0, 25, 50, 75, 100].map(on_left => {
    // Only the edges are left in the paper's color.
    book = book_file.parse("""
      pages 200
      thickness 0.3
      pause 1 1
      paper {Ink.blue.hex}
      cloth #000000
      draw {if on_left == 0 { "inside-front" } else { "{2 * on_left}" }}
        rect #000000 -1 -1 150 212
      draw {if on_left == 100 { "inside-back" } else { "{2 * on_left + 1}" }}
        rect #000000 -1 -1 150 212
      """)
    picture = paint(book, Pose.flat(book.binding, on_left + 1))

    // These columns cross the foot of each stack. How much of a fore edge shows depends on its
    // slope.
    edges = pixels_with(picture, :blue)
    (edges.count(pixel => 38.0 < pixel.x < 52.0), edges.count(pixel => 67.0 < pixel.x < 81.0))
  })

  expect counts[0].0 == 0 and counts[counts.size - 1].1 == 0
  for i in 1..counts.size {
    expect counts[i].0 > counts[i - 1].0 and counts[i].1 < counts[i - 1].1
  }
}

fn red_at(book: Book, pose: Pose, point: Vec2) -> Int { paint(book, pose).under(point).red }

test "an upright leaf shades the page below it" {
  book = marked_book("back")
  from = each(0, 3)
  move = Move.toward(book.binding, from, from + 1)
  levels = [move.duration_ms() / 2, move.duration_ms()].map(ms => {
    pose = move.pose(ms)
    red_at(book, pose, camera_for(book, pose).project(vec3(30.0, 160.0, 0.0)).xy())
  })

  expect levels[0] < 190 and levels[1] > 230
}

test "an upright sheet shades the table, and the sheets that follow it in a riffle" {
  book = book_file.parse("pages 12\npause 1 1\nstiffness 10")

  // The first point is on the table beyond the head. A riffle's sheets would hide it.
  (goal, point) = each((2, vec3(50.0, 226.0, -board)), (7, vec3(45.0, 160.0, 0.0)))
  move = Move.toward(book.binding, 1, goal)
  (flat, upright) = (move.pose(0), move.pose(move.gait.flight_ms / 2))
  pixel = camera_for(book, flat).project(point).xy()
  expect red_at(book, upright, pixel) < red_at(book, flat, pixel) * 85 / 100
}

test "both flat pages are bright, and a page darkens as it faces away from the lamp" {
  book = book_file.parse("pages 12\npause 1 1\nstiffness 10")
  levels = [0, 400, 700, turn_ms].map(ms => {
    pose = Move.toward(book.binding, 3, 4).pose(ms)
    red_at(book, pose, seen_at(book, pose, 3, 100.0, 105.0))
  })

  expect levels[0] > 230 and levels[1] > 230 and levels[2] < 210 and levels[3] > 230
}

// The two are a hair apart then, so a coarse facet would let the lower one through.
test "a sheet that has just lifted, or nearly landed, hides the page below it" {
  (pages, thickness) = each((8, 0.01), (600, 0.15), (4000, 0.01))
  sheet = pages / 4
  book = book_file.parse("""
    pages {pages}
    thickness {thickness}
    stiffness 1
    pause 1 1
    draw {2 * sheet - 2}
      rect {Ink.green.hex} 0 20 148 170
    draw {2 * sheet + 1}
      rect {Ink.red.hex} 0 20 148 170
    """)
  move = Move.toward(book.binding, sheet, sheet + 1)
  margin = each(1, 10, 30)
  for (ms, hidden, shown) in [
    (margin, Ink.red, Ink.green),
    (turn_ms - margin, Ink.green, Ink.red),
  ] {
    picture = paint(book, move.pose(ms))
    expect find(picture, hidden) is none and find(picture, shown) is not none
  }
}

// At the fold of a curl, one pixel sees two facets that are nearly parallel, from opposite sides.
test "a pixel that sees both sides of a sheet mixes its two pages" {
  book =
    inked_book(page => "rect {if page == 1 { Ink.red.hex } else { Ink.green.hex }} 0 0 148 210")
  camera = camera_for(book, Pose.flat(book.binding, 1))
  [a, b, c] = [vec2(0.0, 0.0), vec2(148.0, 0.0), vec2(74.0, 210.0)].map(place => {
    model.Corner { position: vec3(place.x, place.y, 0.0), normal: vec3(0.0, 0.0, 1.0), place }
  }) else panic("a triangle has three corners")

  triangles = [[a, b, c], [a, c, b]].map(corners => Triangle { corners, finish: :print(1) })
  sides = triangles.map(triangle => triangle.side_seen_from(camera.eye))
  artwork = artwork_in_sight(book, triangles, sides)
  stage = Stage { book, camera, triangles, sides, artwork, shadows: ShadowMap(triangles, 16) }

  pixel = camera.project(vec3(74.0, 70.0, 0.0)).xy()
  color = stage.pixel_color(pixel, [0, 0, 0, 0, 0, 0, 1, 1, 1])
  expect color.g > 0.0 and F64(color.r / color.g).is_near(2.0, 0.2)
}

// The share of the paper's light that the drawing takes from each pixel, in a frame of the default
// size that lies open at pages 2 and 3.
fn darkening(drawing: Str) -> List<F64> {
  [blank, drawn] = ["", drawing].map(shapes => {
    book = book_file.parse("pages 40\npause 3 1\n{shapes}")
    paint(book, Pose.flat(book.binding, 2), 800, 600).red_light()
  }) else panic("there are two pictures")

  List.filled_by(blank.size, i => if drawn[i] == blank[i] {
    0.0
  } else {
    1.0 - drawn[i] / blank[i]
  })
}

fn total_in(shares: [F64], left: Int, right: Int, top: Int, bottom: Int) -> F64 {
  List.filled_by(bottom - top, row => shares[(top + row) * 800..][left..right].sum()).sum()
}

fn repeated(count: Size, shape: fn(F64) -> Text) -> Text {
  List.filled_by(count, i => shape(F64(i))).join("\n")
}

test "ruling is as faint with rectangles as with lines" {
  lines = repeated(26, i => "line #2040a0 0.1 15 {20.05 + 7.0 * i} 133 {20.05 + 7.0 * i}")
  rects = repeated(26, i => "rect #2040a0 15 {20.0 + 7.0 * i} 118 0.1")
  shares = darkening("draw 2\n{lines}\ndraw 3\n{rects}")
  expect (total_in(shares, 400, 800, 0, 600) / total_in(shares, 0, 400, 0, 600)).is_near(1.0, 0.25)
  expect shares.all(share => share < 0.25)
}

test "a rectangle with no width is blank, a barcode is gray, and a band has no seams" {
  bars = repeated(30, i => "rect #000000 {50.0 + 0.66 * i} 150 0.33 25")
  lines = repeated(30, i => "line #000000 0.33 {50.165 + 0.66 * i} 100 {50.165 + 0.66 * i} 125")
  band = repeated(40, i => "rect #c03020 {20.0 + 2.5 * i} 30 2.5 40")
  shares = darkening("draw 2\nrect #000000 20 20 0 100\ndraw 3\n{bars}\n{lines}\n{band}")
  expect total_in(shares, 0, 400, 0, 600) == 0.0

  (with_lines, with_rects) =
    (total_in(shares, 400, 800, 340, 430), total_in(shares, 400, 800, 430, 600))
  expect (with_rects / with_lines).is_near(1.0, 0.25)

  // This row runs along the middle of the band, whose ink has 57% of the paper's red.
  expect shares[280 * 800..][445..610].all(share => share.is_near(0.43, 0.02))
}

// The leaf that's turning, and one of its faces, which is drawn on in gray over black.
data Canvas { pose: Pose, leaf: Int, side: Side }

// The side is the one that the camera sees at the middle of the page.
fn Canvas.new(leaf: Int, ms: Int) -> Canvas {
  pose = Move.toward(Binding { pages: 12 }, leaf, leaf + 1).pose(ms)
  spot = Leaf(pose, Stock {}, Spine(pose, Stock {}), leaf).at(74.0, 105.0)
  eye = Camera(pose, Stock {}, vec2(F64(width), F64(height))).eye
  Canvas {
    pose,
    leaf,
    side: if spot.normal.dot(eye - spot.position) > 0.0 { :recto } else { :verso },
  }
}

// A sheet, at a generated moment of its turn.
fn Canvas.in_turn(time: u16) -> Canvas { Canvas(3, spread_over(turn_ms, time)) }

fn Canvas.book(self, shapes: Str) -> Book {
  face = match @pose.binding.face(@leaf, @side) {
    :page(number) => "{number}"
    :front => "front"
    :inside_front => "inside-front"
    :inside_back => "inside-back"
    :back => "back"
  }

  book_file.parse("pages 12\npause 1 1\npaper #000000\ncloth #000000\ndraw {face}\n{shapes}")
}

fn Canvas.paint(self, shapes: Str) -> Picture { paint(@book(shapes), @pose) }

// All the red light in the picture.
fn Canvas.light(self, shapes: Str) -> F64 { @paint(shapes).red_light().sum() }

fn Canvas.ink(self, shape: Str, numbers: [F64]) -> F64 {
  drawn = "{shape} #c0c0c0 {numbers.map(number => "{number}").join(" ")}"
  @light(drawn) - @light("")
}

// How wide and how high a rectangle at this point has to be, to be one pixel across in the picture.
// This measures the picture of a tiny square, and shares nothing with the painter but the camera.
fn Canvas.pixel_at(self, point: Vec2) -> Vec2 {
  book = @book("")
  [corner, right, below] = [vec2(0.0, 0.0), vec2(0.001, 0.0), vec2(0.0, 0.001)].map(step => {
    place = model.artwork_point(point + step, @side, book.stock)
    seen_at(book, @pose, @leaf, place.x, place.y)
  }) else panic("there are three points")

  area = (right - corner).cross(below - corner).abs()
  vec2((below - corner).length(), (right - corner).length()).scale(0.001 / area)
}

// Returns the ink of a rule drawn as a rectangle, and as a line.
fn Canvas.rule_inks(self, middle: Vec2, is_upright: Bool, pen: F64, length: F64) -> (F64, F64) {
  (size, along) = if is_upright {
    (vec2(pen, length), vec2(0.0, length / 2.0))
  } else {
    (vec2(length, pen), vec2(length / 2.0, 0.0))
  }

  (low, start, end) = (middle - size.scale(0.5), middle - along, middle + along)
  (
    @ink("rect", [low.x, low.y, size.x, size.y]),
    @ink("line", [pen, start.x, start.y, end.x, end.y]),
  )
}

type Percent = Int where 0 <= it <= 100

test "a rectangle of up to a pixel has the ink of a line, at rest or in the air" (
  is_cover: Bool,
  time: u16,
  x: u8,
  is_upright: Bool,
  percent: Percent,
  length: u8,
) {
  // A sheet lands sooner than a cover, and is at rest for the remaining time.
  canvas = Canvas(if is_cover { 0 } else { 3 }, spread_over(Gait.cover.flight_ms, time))
  middle = vec2(40.0 + F64(x) / 4.0, 105.0)
  pixel = canvas.pixel_at(middle)

  // Seen nearly edge on, a pixel covers more than any rule's width.
  across = min(if is_upright { pixel.x } else { pixel.y }, 20.0)
  pen = across * F64(100 - percent) / 100.0

  // They differ only by the line's round ends. So the rectangle has less ink than a line between
  // its ends, and more than one that just fits inside it. The shortest is a dot.
  inside = 0.001 + F64(length) / 4.0
  (rect, longer) = canvas.rule_inks(middle, is_upright, pen, pen + inside)
  (_, shorter) = canvas.rule_inks(middle, is_upright, pen, inside)
  expect shorter <= rect <= longer

  (rect_across_page, line_across_page) = canvas.rule_inks(middle, is_upright, pen, 500.0)
  expect rect_across_page == line_across_page
}

test "a rectangle with no width or no height draws nothing" (time: u16, x: u8, length: u8) {
  canvas = Canvas.in_turn(time)
  for (wide, high) in [(0.0, F64(length)), (F64(length), 0.0)] {
    expect canvas.ink("rect", [F64(x) / 2.0, 20.0, wide, high]) == 0.0
  }
}

// A cover is flat, so its pixels are largest at a corner. The two insides take in every angle.
test "rectangles of three pixels or more look like polygons, which leave no seams" (
  time: u16,
  extra: (u8, u8),
) {
  ms = spread_over(Gait.cover.flight_ms, time)
  canvas = Canvas(if Canvas(0, ms).side is :verso { 0 } else { 7 }, ms)
  var pixel = vec2(0.0, 0.0)
  for x in [0.0, 147.99] {
    for y in [0.0, 209.99] { pixel = pixel.max(canvas.pixel_at(vec2(x, y))) }
  }

  size =
    pixel.scale(3.0).min(vec2(10_000.0, 10_000.0)) + vec2(F64(extra.0), F64(extra.1)).scale(0.1)
  var rects = "", polygons = ""
  for (column, row) in [(0.0, 0.0), (-1.0, 0.0), (0.0, -1.0), (-1.0, -1.0)] {
    a = vec2(74.0, 105.0) + vec2(column, row).times(size)
    b = a + size
    rects.add("rect #c0c0c0 {a.x} {a.y} {size.x} {size.y}\n")
    polygons.add("polygon #c0c0c0 {a.x} {a.y} {b.x} {a.y} {b.x} {b.y} {a.x} {b.y}\n")
  }

  expect canvas.paint(rects) == canvas.paint(polygons)
}

test "a large rectangle keeps its shape where it goes over the fold of a curl" {
  canvas = Canvas(3, each(460, 500, 540))
  [rect, polygon] = [
    "rect #c0c0c0 16 12 122 110",
    "polygon #c0c0c0 16 12 138 12 138 122 16 122",
  ].map(shape => paint(canvas.book(shape), canvas.pose, 400, 300))
    else panic("there are two shapes")

  expect rect == polygon
}

test "a rectangle gains weight gradually as it widens" {
  (canvas, middle) = (Canvas(3, each(0, 300)), vec2(90.0, 105.0))
  is_upright = each(false, true)
  pixel = canvas.pixel_at(middle)
  var before = 1.0
  for tenths in 1..=35 {
    pen = F64(tenths) / 10.0 * if is_upright { pixel.x } else { pixel.y }
    (rect, line) = canvas.rule_inks(middle, is_upright, pen, 100.0)
    expect (rect / line).is_near(before, 0.06)
    before = rect / line
  }
}

// Each of these goes from several pixels to less than one as its page turns. It runs off the page,
// since only the line has round ends, and at the fold they can be all that's in sight.
test "a rule doesn't flash as its page turns" {
  pen = each(5.0, 10.0)
  weights = List
    .filled_by(55, frame => {
      (rect, line) = Canvas(3, 20 * frame).rule_inks(vec2(90.0, 105.0), true, pen, 250.0)
      if line > 0.0 { rect / line } else { none }
    })
    .filter_map(weight => weight)

  expect weights.size > 45
  for i in 1..weights.size { expect weights[i].is_near(weights[i - 1], 0.1) }
}

// The red levels in a patch of page 3, where blank paper has 246.
fn patch(drawing: Str) -> List<Int> {
  book = book_file.parse("pages 4\npause 2 1\ndraw 3\n{drawing}")
  picture = paint(book, Pose.flat(book.binding, 2), 800, 600)
  List.filled_by(30 * 25, i => picture.at(540 + i % 30, 370 + i / 30).red)
}

fn mean(levels: [Int]) -> F64 { F64(levels.sum()) / F64(levels.size) }

test "black strips of half a millimeter hide the paper" {
  expect patch(repeated(420, i => "rect #000000 0 {0.5 * i} 148 0.5")).all(red => red <= 40)
}

test "close ruling in one line has its true tone, and looks as it does in many" {
  turns = List.filled_by(400, i => {
    y = 50.0 + 0.25 * F64(i)
    if i % 2 == 0 { "0 {y} 148 {y}" } else { "148 {y} 0 {y}" }
  })

  in_one = mean(patch("line #000000 0.1 {turns.join(" ")}"))
  in_many = mean(patch(turns.map(turn => "line #000000 0.1 {turn}").join("\n")))
  expect 180.0 <= in_one <= 210.0 and in_one.is_near(in_many, 1.0)
}

test "small dots have their true tone, with no strong moire" {
  dots = repeated(40, y => {
    repeated(40, x => "disc #000000 {70.25 + 0.5 * x} {100.25 + 0.5 * y} 0.1")
  })

  levels = patch(dots)
  expect 228.0 <= mean(levels) <= 235.0 and levels.all(red => 224 <= red <= 239)
}

// Ways to ink a share of a square that's 60 mm each way.
type Tint = rects | lines | one_line | slanted | discs | squares | pen_dots | rings

// The pattern repeats `count` times each way, and `share` is no more than a half.
fn Tint.shapes(self, count: Size, share: F64) -> Text {
  pitch = 60.0 / F64(count)
  (pen, side, radius) = (pitch * share, pitch * share.sqrt(), pitch * (share / pi).sqrt())
  middles = List.filled_by(count, i => 60.0 + pitch * (F64(i) + 0.5))
  (low, high) = (60.0 + pen / 2.0, 120.0 - pen / 2.0)
  shapes = middles.flat_map(x => match self {
    :rects => ["rect #c0c0c0 60 {x - pen / 2.0} 60 {pen}"]
    :lines => ["line #c0c0c0 {pen} {x} {low} {x} {high}"]
    :one_line => ["{x} {low} {x} {high} {x} {low}"]
    :slanted => [
      "line #c0c0c0 {pen / F64(2).sqrt()} 60 {x} {x} 60",
      "line #c0c0c0 {pen / F64(2).sqrt()} 120 {x} {x} 120",
    ]
    :discs => middles.map(y => "disc #c0c0c0 {x} {y} {radius}")
    :squares => middles.map(y => "rect #c0c0c0 {x - side / 2.0} {y - side / 2.0} {side} {side}")
    :pen_dots => middles.map(y => "line #c0c0c0 {2.0 * radius} {x} {y} {x} {y}")
    :rings => middles.map(y => "ring #c0c0c0 {radius * 0.625} {x} {y} {radius * 0.8}")
  })

  if self is :one_line { "line #c0c0c0 {pen} {shapes.join(" ")}" } else { shapes.join("\n") }
}

// A pixel is about 3 mm here, so the pitch runs from a third of a pixel to more than one.
test "a tint has the share of a solid's ink that it covers, at rest or in the air" (
  tint: Tint,
  time: u16,
  count: u8,
  percent: Percent,
) {
  canvas = Canvas.in_turn(time)
  share = 0.05 + 0.45 * F64(percent) / 100.0
  blank = canvas.light("")
  solid = canvas.light("rect #c0c0c0 60 60 60 60") - blank

  // The fold can hide all but a sliver of the square, which may lie between two rows of the tint.
  if solid < 2.0 { return }
  tinted = canvas.light(tint.shapes(15 + Int(count) % 46, share)) - blank
  expect (tinted - share * solid).abs() <= 0.25 * share * solid
}

// The two may be rounded to neighboring levels.
fn Canvas.expect_alike(self, shapes: Str, others: Str) {
  second = @paint(others).pixels()
  for i, a in @paint(shapes).pixels() {
    b = second[i]
    expect [a.red - b.red, a.green - b.green, a.blue - b.blue].all(step => step.abs() <= 1)
  }
}

test "a rectangle looks the same however finely it's cut up" (time: u16, columns: u8, rows: u8) {
  (across, down) = (Int(columns) + 1, Int(rows) % (2000 / (Int(columns) + 1)) + 1)
  (wide, high) = (30.0 / F64(across), 40.0 / F64(down))
  pieces = repeated(down, y => {
    repeated(across, x => "rect #c0c0c0 {70.0 + wide * x} {80.0 + high * y} {wide} {high}")
  })

  Canvas.in_turn(time).expect_alike("rect #c0c0c0 70 80 30 40", pieces)
}

test "a line looks the same in pieces, and no darker if it retraces itself" (
  time: u16,
  pen: u8,
  more: List<(u8, u8)>,
) {
  canvas = Canvas.in_turn(time)
  points = ["60 90", "90 91"] + more.map(((x, y)) => "{60.0 + F64(x) / 8.0} {90.0 + F64(y) / 8.0}")
  line = "line #c0c0c0 {0.1 + F64(pen) / 50.0}"
  whole = "{line} {points.join(" ")}"
  pieces = List.filled_by(points.size - 1, i => "{line} {points[i]} {points[i + 1]}")
  canvas.expect_alike(whole, pieces.join("\n"))
  canvas.expect_alike(whole, "{whole} {points.reversed().join(" ")}")
  canvas.expect_alike(whole, "{whole}\n{whole}")
}

// The rule is measured against a band of one pixel around it, which leaves out the light and the
// slant of the page. The finest is a hundredth of a pixel, and has a few dozen samples in all.
test "a fine rule keeps its share of ink all through a turn" {
  set_time_limit(120s)
  (pen, tolerance) = each((0.03, 0.5), (0.1, 0.25), (0.3, 0.25))
  is_upright = each(false, true)
  var weights = List<F64>()
  for ms in 0..turn_ms by 50 {
    canvas = Canvas(3, ms)
    middle = vec2(90.0, 105.0)
    (_, rule) = canvas.rule_inks(middle, is_upright, pen, 100.0)
    (band, _) = canvas.rule_inks(middle, is_upright, 3.0, 100.0)
    if band >= 1.0 { weights.push(rule / band * 3.0 / pen) }
  }

  expect weights.size >= 18 and (weights.sum() / F64(weights.size)).is_near(1.0, 0.1)
  for weight in weights { expect weight.is_near(1.0, tolerance) }
}
