// Detail that's finer than a pixel has the tone of its ink, in the finished pixels.
import math { pi }
import vectors { vec2 }
import ./binding { Binding, Side }
import ./book { Book, Stock }
import ./book_file
import ./camera { Camera }
import ./curl { Leaf }
import ./geometry { Vec2 }
import ./helpers { spread_over, turn_ms }
import ./model
import ./motion { Gait, Move, Pose }
import ./pictures { Picture, height, paint, seen_at, width }
import ./spine { Spine }

// The share of the paper's light that the drawing takes from each pixel, in a frame of the default
// size that lies open at pages 2 and 3.
fn darkening(drawing: Str) -> List<F64> {
  [blank, drawn] = ["", drawing].map(shapes => {
    book = book_file.parse("pages 40\npause 3 1\n{shapes}")
    paint(book, Pose.flat(book.binding, 2), 800, 600).red_light()
  }) else panic("there are two pictures")

  List.filled_by(blank.size, i => if drawn[i] == blank[i] {
    0.0
  } else {
    1.0 - drawn[i] / blank[i]
  })
}

fn total_in(shares: [F64], left: Int, right: Int, top: Int, bottom: Int) -> F64 {
  List.filled_by(bottom - top, row => shares[(top + row) * 800..][left..right].sum()).sum()
}

fn repeated(count: Size, shape: fn(F64) -> Text) -> Text {
  List.filled_by(count, i => shape(F64(i))).join("\n")
}

test "ruling is as faint with rectangles as with lines" {
  lines = repeated(26, i => "line #2040a0 0.1 15 {20.05 + 7.0 * i} 133 {20.05 + 7.0 * i}")
  rects = repeated(26, i => "rect #2040a0 15 {20.0 + 7.0 * i} 118 0.1")
  shares = darkening("draw 2\n{lines}\ndraw 3\n{rects}")
  expect (total_in(shares, 400, 800, 0, 600) / total_in(shares, 0, 400, 0, 600)).is_near(1.0, 0.25)
  expect shares.all(share => share < 0.25)
}

test "a barcode is as gray with rectangles as with lines" {
  lines = repeated(30, i => "line #000000 0.33 {50.165 + 0.66 * i} 100 {50.165 + 0.66 * i} 125")
  rects = repeated(30, i => "rect #000000 {50.0 + 0.66 * i} 150 0.33 25")
  shares = darkening("draw 3\n{rects}\n{lines}")
  (with_lines, with_rects) =
    (total_in(shares, 400, 800, 340, 430), total_in(shares, 400, 800, 430, 600))
  expect (with_rects / with_lines).is_near(1.0, 0.25)
}

test "a band of rectangles has its ink's color, with no seams" {
  band = repeated(40, i => "rect #c03020 {20.0 + 2.5 * i} 30 2.5 40")

  // This row runs along the middle of the band, whose ink has 57% of the paper's red.
  expect darkening("draw 3\n{band}")[280 * 800..][445..610].all(share => share.is_near(0.43, 0.02))
}

// The red levels in a patch of page 3, where blank paper has 246.
fn patch(drawing: Str) -> List<Int> {
  book = book_file.parse("pages 4\npause 2 1\ndraw 3\n{drawing}")
  picture = paint(book, Pose.flat(book.binding, 2), 800, 600)
  List.filled_by(30 * 25, i => picture.at(540 + i % 30, 370 + i / 30).red)
}

fn mean(levels: [Int]) -> F64 { F64(levels.sum()) / F64(levels.size) }

test "black strips of half a millimeter hide the paper" {
  expect patch(repeated(420, i => "rect #000000 0 {0.5 * i} 148 0.5")).all(red => red <= 40)
}

test "close ruling in one line has its true tone, and looks as it does in many" {
  turns = List.filled_by(400, i => {
    y = 50.0 + 0.25 * F64(i)
    if i % 2 == 0 { "0 {y} 148 {y}" } else { "148 {y} 0 {y}" }
  })

  in_one = mean(patch("line #000000 0.1 {turns.join(" ")}"))
  in_many = mean(patch(turns.map(turn => "line #000000 0.1 {turn}").join("\n")))
  expect 180.0 <= in_one <= 210.0 and in_one.is_near(in_many, 1.0)
}

test "small dots have their true tone, with no strong moire" {
  dots = repeated(40, y => {
    repeated(40, x => "disc #000000 {70.25 + 0.5 * x} {100.25 + 0.5 * y} 0.1")
  })

  levels = patch(dots)
  expect 228.0 <= mean(levels) <= 235.0 and levels.all(red => 224 <= red <= 239)
}

// The leaf that's turning, and one of its faces, which is drawn on in gray over black.
data Canvas { pose: Pose, leaf: Int, side: Side }

// The side is the one that the camera sees at the middle of the page.
fn Canvas.new(leaf: Int, ms: Int) -> Canvas {
  pose = Move.toward(Binding { pages: 12 }, leaf, leaf + 1).pose(ms)
  spot = Leaf(pose, Stock {}, Spine(pose, Stock {}), leaf).at(74.0, 105.0)
  eye = Camera(pose, Stock {}, vec2(F64(width), F64(height))).eye
  Canvas {
    pose,
    leaf,
    side: if spot.normal.dot(eye - spot.position) > 0.0 { :recto } else { :verso },
  }
}

// A sheet, at a generated moment of its turn.
fn Canvas.in_turn(time: u16) -> Canvas { Canvas(3, spread_over(turn_ms, time)) }

fn Canvas.book(self, shapes: Str) -> Book {
  face = match @pose.binding.face(@leaf, @side) {
    :page(number) => "{number}"
    :front => "front"
    :inside_front => "inside-front"
    :inside_back => "inside-back"
    :back => "back"
  }

  book_file.parse("pages 12\npause 1 1\npaper #000000\ncloth #000000\ndraw {face}\n{shapes}")
}

fn Canvas.paint(self, shapes: Str) -> Picture { paint(@book(shapes), @pose) }

// All the red light in the picture.
fn Canvas.light(self, shapes: Str) -> F64 { @paint(shapes).red_light().sum() }

fn Canvas.ink(self, shape: Str, numbers: [F64]) -> F64 {
  drawn = "{shape} #c0c0c0 {numbers.map(number => "{number}").join(" ")}"
  @light(drawn) - @light("")
}

// How wide and how high a rectangle at this point has to be, to be one pixel across in the picture.
// This measures the picture of a tiny square, and shares nothing with the painter but the camera.
fn Canvas.pixel_at(self, point: Vec2) -> Vec2 {
  book = @book("")
  [corner, right, below] = [vec2(0.0, 0.0), vec2(0.001, 0.0), vec2(0.0, 0.001)].map(step => {
    place = model.artwork_point(point + step, @side, book.stock)
    seen_at(book, @pose, @leaf, place.x, place.y)
  }) else panic("there are three points")

  area = (right - corner).cross(below - corner).abs()
  vec2((below - corner).length(), (right - corner).length()).scale(0.001 / area)
}

// Returns the ink of a rule drawn as a rectangle, and as a line.
fn Canvas.rule_inks(self, middle: Vec2, is_upright: Bool, pen: F64, length: F64) -> (F64, F64) {
  (size, along) = if is_upright {
    (vec2(pen, length), vec2(0.0, length / 2.0))
  } else {
    (vec2(length, pen), vec2(length / 2.0, 0.0))
  }

  (low, start, end) = (middle - size.scale(0.5), middle - along, middle + along)
  (
    @ink("rect", [low.x, low.y, size.x, size.y]),
    @ink("line", [pen, start.x, start.y, end.x, end.y]),
  )
}

type Percent = Int where 0 <= it <= 100

test "a rectangle of up to a pixel has the ink of a line, at rest or in the air" (
  is_cover: Bool,
  time: u16,
  x: u8,
  is_upright: Bool,
  percent: Percent,
  length: u8,
) {
  // A sheet lands sooner than a cover, and is at rest for the remaining time.
  canvas = Canvas(if is_cover { 0 } else { 3 }, spread_over(Gait.cover.flight_ms, time))
  middle = vec2(40.0 + F64(x) / 4.0, 105.0)
  pixel = canvas.pixel_at(middle)

  // Seen nearly edge on, a pixel covers more than any rule's width.
  across = min(if is_upright { pixel.x } else { pixel.y }, 20.0)
  pen = across * F64(100 - percent) / 100.0

  // They differ only by the line's round ends. So the rectangle has less ink than a line between
  // its ends, and more than one that just fits inside it. The shortest is a dot.
  inside = 0.001 + F64(length) / 4.0
  (rect, longer) = canvas.rule_inks(middle, is_upright, pen, pen + inside)
  (_, shorter) = canvas.rule_inks(middle, is_upright, pen, inside)
  expect shorter <= rect <= longer

  (rect_across_page, line_across_page) = canvas.rule_inks(middle, is_upright, pen, 500.0)
  expect rect_across_page == line_across_page
}

test "a rectangle with no width or no height draws nothing" (time: u16, x: u8, length: u8) {
  canvas = Canvas.in_turn(time)
  for size in ["0 {length}", "{length} 0"] {
    expect canvas.paint("rect #c0c0c0 {F64(x) / 2.0} 20 {size}") == canvas.paint("")
  }
}

// Four rectangles of this size meet at the middle of the page.
fn Canvas.expect_like_polygons(self, size: Vec2) {
  var rects = "", polygons = ""
  for (column, row) in [(0.0, 0.0), (-1.0, 0.0), (0.0, -1.0), (-1.0, -1.0)] {
    a = vec2(74.0, 105.0) + vec2(column, row).times(size)
    b = a + size
    rects.add("rect #c0c0c0 {a.x} {a.y} {size.x} {size.y}\n")
    polygons.add("polygon #c0c0c0 {a.x} {a.y} {b.x} {a.y} {b.x} {b.y} {a.x} {b.y}\n")
  }

  expect @paint(rects) == @paint(polygons)
}

// The sides go from a hundredth of a millimeter to more than the page has room for. The insides of
// the two covers take in every angle.
test "rectangles that meet look like their polygons, whether they're fine or large" (
  time: u16,
  sides: (u8, u8),
) {
  ms = spread_over(Gait.cover.flight_ms, time)
  canvas = Canvas(if Canvas(0, ms).side is :verso { 0 } else { 7 }, ms)
  size = vec2(F64(spread_over(256, sides.0) + 1), F64(spread_over(256, sides.1) + 1))
  for unit in [0.01, 0.5] { canvas.expect_like_polygons(size.scale(unit)) }
}

test "a large rectangle keeps its shape where it goes over the fold of a curl" {
  canvas = Canvas(3, each(460, 500, 540))
  [rect, polygon] = [
    "rect #c0c0c0 16 12 122 110",
    "polygon #c0c0c0 16 12 138 12 138 122 16 122",
  ].map(shape => paint(canvas.book(shape), canvas.pose, 400, 300))
    else panic("there are two shapes")

  expect rect == polygon
}

test "a rectangle gains weight gradually as it widens" {
  (canvas, middle) = (Canvas(3, each(0, 300)), vec2(90.0, 105.0))
  is_upright = each(false, true)
  pixel = canvas.pixel_at(middle)
  var before = 1.0
  for tenths in 1..=35 {
    pen = F64(tenths) / 10.0 * if is_upright { pixel.x } else { pixel.y }
    (rect, line) = canvas.rule_inks(middle, is_upright, pen, 100.0)
    expect (rect / line).is_near(before, 0.06)
    before = rect / line
  }
}

// The ink that an upright rule should have, found without painting one. Each bit of it counts for
// its area in the picture, times the light there in `solid`, a picture of the whole face in ink.
// That takes in the shading, the shadows and whatever the fold hides.
fn Canvas.due_ink(self, x: F64, pen: F64, solid: Picture) -> F64 {
  stock = Stock {}
  leaf = Leaf(@pose, stock, Spine(@pose, stock), @leaf)
  camera = Camera(@pose, stock, vec2(F64(width), F64(height)))
  var total = 0.0
  for column in -2..=2 {
    for row in 0..210 {
      bit = vec2(x + pen * F64(column) / 5.0, F64(row) + 0.5)
      [here, right, below] = [bit, bit + vec2(pen / 5.0, 0.0), bit + vec2(0.0, 1.0)].map(point => {
        place = model.artwork_point(point, @side, stock)
        camera.project(leaf.at(place.x, place.y).position).xy()
      }) else panic("there are three points")

      // A bit that faces away has a negative area.
      area = max((right - here).cross(below - here), 0.0)
      total += area * solid.under(here.scale(F64(solid_zoom))).red_light()
    }
  }

  total
}

// The solid's picture is this many times as large, so that less of it is mixed with what's beside.
const solid_zoom = 3

// Each rule goes from several pixels to less than one as its page turns. It runs off the page,
// since only the line has round ends, and at the fold they can be all that's in sight.
test "a rule doesn't flash as its page turns" {
  set_time_limit(120s)
  var frames_in_sight = [0, 0]
  for ms in 0..turn_ms by 20 {
    canvas = Canvas(3, ms)
    all_ink = canvas.book("rect #c0c0c0 0 0 148 210")
    solid = paint(all_ink, canvas.pose, solid_zoom * width, solid_zoom * height)
    for i, pen in [5.0, 10.0] {
      (rect, line) = canvas.rule_inks(vec2(90.0, 105.0), true, pen, 250.0)
      due = canvas.due_ink(90.0, pen, solid)

      // Seen edge on, even the solid is a sliver. The last term allows for that, and is less than
      // a two-hundredth of the rule's ink at rest.
      expect rect == line and rect.is_near(due, 0.05 * due + 0.03 * pen)
      if rect > 0.0 { frames_in_sight[i] += 1 }
    }
  }

  expect frames_in_sight.all(count => count > 45)
}

// Ways to ink a share of a square that's 60 mm each way.
type Tint = rects | lines | one_line | slanted | discs | squares | pen_dots | rings

// The pattern repeats `count` times each way, and `share` is no more than a half.
fn Tint.shapes(self, count: Size, share: F64) -> Text {
  pitch = 60.0 / F64(count)
  (pen, side, radius) = (pitch * share, pitch * share.sqrt(), pitch * (share / pi).sqrt())
  middles = List.filled_by(count, i => 60.0 + pitch * (F64(i) + 0.5))
  (low, high) = (60.0 + pen / 2.0, 120.0 - pen / 2.0)
  shapes = middles.flat_map(x => match self {
    :rects => ["rect #c0c0c0 60 {x - pen / 2.0} 60 {pen}"]
    :lines => ["line #c0c0c0 {pen} {x} {low} {x} {high}"]
    :one_line => ["{x} {low} {x} {high} {x} {low}"]
    :slanted => [
      "line #c0c0c0 {pen / F64(2).sqrt()} 60 {x} {x} 60",
      "line #c0c0c0 {pen / F64(2).sqrt()} 120 {x} {x} 120",
    ]
    :discs => middles.map(y => "disc #c0c0c0 {x} {y} {radius}")
    :squares => middles.map(y => "rect #c0c0c0 {x - side / 2.0} {y - side / 2.0} {side} {side}")
    :pen_dots => middles.map(y => "line #c0c0c0 {2.0 * radius} {x} {y} {x} {y}")
    :rings => middles.map(y => "ring #c0c0c0 {radius * 0.625} {x} {y} {radius * 0.8}")
  })

  if self is :one_line { "line #c0c0c0 {pen} {shapes.join(" ")}" } else { shapes.join("\n") }
}

// A pixel is about 3 mm here, so the pitch runs from a third of a pixel to more than one.
test "a tint has the share of a solid's ink that it covers, at rest or in the air" (
  tint: Tint,
  time: u16,
  count: u8,
  percent: Percent,
) {
  canvas = Canvas.in_turn(time)
  share = 0.05 + 0.45 * F64(percent) / 100.0
  blank = canvas.light("")
  solid = canvas.light("rect #c0c0c0 60 60 60 60") - blank

  // The fold can hide all but a sliver of the square, which may lie between two rows of the tint.
  if solid < 2.0 { return }
  tinted = canvas.light(tint.shapes(15 + Int(count) % 46, share)) - blank
  expect (tinted - share * solid).abs() <= 0.25 * share * solid
}

// The two may be rounded to neighboring levels.
fn Canvas.expect_alike(self, shapes: Str, others: Str) {
  second = @paint(others).pixels()
  for i, a in @paint(shapes).pixels() {
    b = second[i]
    expect [a.red - b.red, a.green - b.green, a.blue - b.blue].all(step => step.abs() <= 1)
  }
}

test "a rectangle looks the same however finely it's cut up" (time: u16, columns: u8, rows: u8) {
  (across, down) = (Int(columns) + 1, Int(rows) % (2000 / (Int(columns) + 1)) + 1)
  (wide, high) = (30.0 / F64(across), 40.0 / F64(down))
  pieces = repeated(down, y => {
    repeated(across, x => "rect #c0c0c0 {70.0 + wide * x} {80.0 + high * y} {wide} {high}")
  })

  Canvas.in_turn(time).expect_alike("rect #c0c0c0 70 80 30 40", pieces)
}

test "a line looks the same in pieces, and no darker if it retraces itself" (
  time: u16,
  pen: u8,
  more: List<(u8, u8)>,
) {
  canvas = Canvas.in_turn(time)
  points = ["60 90", "90 91"] + more.map(((x, y)) => "{60.0 + F64(x) / 8.0} {90.0 + F64(y) / 8.0}")
  line = "line #c0c0c0 {0.1 + F64(pen) / 50.0}"
  whole = "{line} {points.join(" ")}"
  pieces = List.filled_by(points.size - 1, i => "{line} {points[i]} {points[i + 1]}")
  canvas.expect_alike(whole, pieces.join("\n"))
  canvas.expect_alike(whole, "{whole} {points.reversed().join(" ")}")
  canvas.expect_alike(whole, "{whole}\n{whole}")
}

// The rule is measured against a band of one pixel around it, which leaves out the light and the
// slant of the page. The finest is a hundredth of a pixel, and has a few dozen samples in all.
test "a fine rule keeps its share of ink all through a turn" {
  set_time_limit(120s)
  (pen, tolerance) = each((0.03, 0.5), (0.1, 0.25), (0.3, 0.25))
  is_upright = each(false, true)
  var weights = List<F64>()
  for ms in 0..turn_ms by 50 {
    canvas = Canvas(3, ms)
    middle = vec2(90.0, 105.0)
    (_, rule) = canvas.rule_inks(middle, is_upright, pen, 100.0)
    (band, _) = canvas.rule_inks(middle, is_upright, 3.0, 100.0)
    if band >= 1.0 { weights.push(rule / band * 3.0 / pen) }
  }

  expect weights.size >= 18 and (weights.sum() / F64(weights.size)).is_near(1.0, 0.1)
  for weight in weights { expect weight.is_near(1.0, tolerance) }
}
