// Reads the words of one line of a book file as values, and checks their ranges.
import shading { Rgb }
import vectors { vec2 }
import ./binding { PageCount, PageRange }
import ./film { PauseMs }
import ./geometry { Points, Vec2 }

// Shapes may run off the page, by up to this many millimeters.
const max_length = 100_000.0

type Seconds = Decimal(3)

pub data Mistake { message: Text }

pub type Fields { words: List<Str>, next: Size = 0 }

// A word that begins with // starts a comment.
pub fn Fields.new(line: Str) -> Fields {
  var words = List<Str>()
  for word in line.words() {
    if word.starts_with("//") { break }
    words.push(word)
  }

  Fields { words }
}

pub fn Fields.peek(self) -> Str? { @words.get(@next) }

pub fn Fields.word(edit self, wanted: Str) -> Text {
  word: Text = @peek() else fail Mistake { message: "expected {wanted}, but the line ends" }
  @next += 1
  word
}

// Reads the rest of the line, with one space between its words.
pub fn Fields.rest(edit self) -> Text {
  var text = @word("some words")
  for word in @words[@next..] { text.add(" {word}") }
  @next = @words.size
  text
}

pub fn Fields.finish(self) {
  if @peek() is some(word) { fail unexpected(word, "the end of the line") }
}

pub fn unexpected(word: Str, wanted: Str) -> Mistake {
  Mistake { message: "expected {wanted}, but found '{word}'" }
}

pub fn Fields.read<T: Owned>(edit self, wanted: Str, convert: fn(Str) -> T?) -> T {
  word = @word(wanted)
  convert(word) else fail unexpected(word, wanted)
}

pub fn Fields.whole(edit self, name: Str, low: Int, high: Int) -> Int {
  @read("{name} from {low} to {high}", word => {
    number = try word.to_int()
    if low <= number <= high { number } else { none }
  })
}

// Whether the next word begins as a range of pages does, and not as "inside-front" or "-1".
pub fn Fields.is_at_range(self) -> Bool {
  @peek()?.cut('-') is some((first, some(_))) and first.to_int() is not none
}

pub fn Fields.page_range(edit self, pages: PageCount) -> PageRange {
  @read("a range such as 1-{pages}, in order and within the book", word => {
    (from, to) = word.cut('-')
    (first, last) = (try from.to_int(), try (try to).to_int())
    if 1 <= first <= last <= pages { PageRange { first, last } } else { none }
  })
}

pub fn Fields.number(edit self, name: Str, low: F64, high: F64) -> F64 {
  @read("{name} from {low} to {high}", word => {
    number = try word.to_float()
    if low <= number <= high { number } else { none }
  })
}

pub fn Fields.length(edit self, name: Str) -> F64 { @number(name, 0.0, max_length) }

pub fn Fields.point(edit self) -> Vec2 {
  x = @number("an x", -max_length, max_length)
  vec2(x, @number("a y", -max_length, max_length))
}

// Reads the rest of the line.
pub fn Fields.points(edit self, at_least: Int) -> Points {
  require at_least >= 2

  var points = List<Vec2>()
  while points.size < at_least or @peek() is not none { points.push(@point()) }
  points
}

pub fn Fields.color(edit self) -> Rgb {
  @read("a color such as #c0392b", word => {
    digits = try word.strip_prefix("#")
    if digits.size == 6 { shading.srgb(u32(try digits.parse_digits(16))) } else { none }
  })
}

pub fn Fields.pause_ms(edit self) -> PauseMs {
  @read("seconds from 0.001 to 86400, to three places at most", word => {
    PauseMs.of((try Seconds.read(word)).units)
  })
}
