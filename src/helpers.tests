// Generated books, caught at some moment of a move, and a search for curves that cross.
import shading { black }
import vectors { vec2 }
import ./art { Shape }
import ./binding { Binding }
import ./book { Book, Stiffness, Stock }
import ./footprint { Footprint }
import ./geometry { Vec2 }
import ./layout { Layout }
import ./lettering { Glyph }
import ./motion { Gait, Move, Pose }
import ./numbering { Numbering, Styles }

pub table Format | width: F64 | height: F64 {
  novel          | 148.0      | 210.0
  album          | 300.0      | 120.0
  ledger         | 60.0       | 300.0
  miniature      | 10.0       | 10.0
  atlas          | 2000.0     | 2000.0
  banner         | 2000.0     | 10.0
  ribbon         | 10.0       | 2000.0
}

pub table Weight | thickness: F64 {
  tissue         | 0.01
  text           | 0.2
  card           | 1.0
  board          | 5.0
}

// Multiplies a book's count of pages, and the opening that a move starts from.
pub table Length | scale: Int {
  short          | 1
  long           | 13
  longest        | 391
}

// How long a sheet takes to turn by itself.
pub const turn_ms = Gait.single.flight_ms

// Turns a generated number into one below `count`. Tests favor small numbers, which would all fall
// at the very start of a move, so the steps are long. They're prime, so that none is left out.
pub fn spread_over(count: Int, drawn: Int) -> Int { drawn * 137 % count }

pub data Instant {
  format: Format,
  weight: Weight,
  stiffness: Stiffness,
  length: Length,
  pages: u8,
  from: u8,
  distance: u8,
  time: u16,
}

// A book that would be too thick gets thinner paper, and if need be fewer pages, so that it's
// exactly as thick as it's wide.
fn Instant.binding(self) -> Binding {
  most_sheets = (@format.width / Weight.tissue.thickness).round().to_int_clamped()
  Binding { pages: min(Int(@pages) * @length.scale + 1, 2 * most_sheets) }
}

pub fn Instant.stock(self) -> Stock {
  Stock {
    width: @format.width,
    height: @format.height,
    thickness: min(@weight.thickness, @format.width / F64(@binding().sheets())),
    stiffness: @stiffness,
  }
}

test "every generated book can be bound" (now: Instant) {
  layout = Layout(now.binding(), [], [], Numbering(Styles(now.binding().pages)))
  expect Book(now.binding(), now.stock(), black, black, layout, []) succeeds
}

pub fn Instant.move(self) -> Move {
  binding = @binding()
  openings = binding.leaves() + 1
  from = Int(@from) * @length.scale % openings
  Move.toward(binding, from, (from + 1 + Int(@distance) % (openings - 1)) % openings)
}

pub fn Instant.ms(self) -> Int { spread_over(@move().duration_ms(), @time) }

pub fn Instant.pose(self) -> Pose { @move().pose(@ms()) }

// A pixel on a page that faces the camera.
pub fn square(side: F64) -> Footprint {
  Footprint { across: vec2(side, 0.0), down: vec2(0.0, side) }
}

// The strokes of some words, with no book file to read them from.
pub fn written(text: Str, middle: Vec2, height: F64) -> List<Shape> {
  glyphs = text.char_list().map(character => Glyph.of(character) else panic("it has no glyph"))
  lettering.write(glyphs, middle, height)
}

pub data Segment { start: Vec2, end: Vec2 }

fn Segment.parts(self, other: Segment) -> Bool {
  along = @end - @start
  along.cross(other.start - @start) * along.cross(other.end - @start) < -1e-18
}

fn bounds(segments: [Segment]) -> (Vec2, Vec2) {
  var low = segments[0].start, high = low
  for segment in segments {
    low = low.min(segment.start).min(segment.end)
    high = high.max(segment.start).max(segment.end)
  }

  (low, high)
}

// Halving the curves, and dropping the halves that lie apart, saves trying every pair.
pub fn cross_each_other(a: [Segment], b: [Segment]) -> Bool {
  if a.size < b.size { return cross_each_other(b, a) }
  if b.is_empty() { return false }
  if a.size <= 8 { return a.any(s => b.any(t => s.parts(t) and t.parts(s))) }

  ((a_low, a_high), (b_low, b_high)) = (bounds(a), bounds(b))
  overlap = a_high.min(b_high) - a_low.max(b_low)
  if overlap.x < 0.0 or overlap.y < 0.0 { return false }
  cross_each_other(a[..a.size / 2], b) or cross_each_other(a[a.size / 2..], b)
}

pub fn path(points: [Vec2]) -> List<Segment> {
  List.filled_by(max(points.size - 1, 0), i => Segment { start: points[i], end: points[i + 1] })
}

test "a crossing is found wherever it is, and curves that only run close don't cross" {
  level = path(List.filled_by(41, i => vec2(F64(i), 0.0)))
  meeting = F64(each(0..40)) + 0.5
  rising = List.filled_by(41, i => vec2(F64(i), (F64(i) - meeting) / 1000.0))
  expect cross_each_other(level, path(rising))
  expect not cross_each_other(level, path(rising.map(point => point + vec2(0.0, 0.05))))
}
