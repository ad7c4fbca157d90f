// What's drawn where in the book.
import shading { Rgb }
import vectors { vec2 }
import ./art { Mark, Shape, reflect }
import ./binding { Binding, Face, PageRange, Spread }
import ./geometry { Vec2 }
import ./lettering
import ./numbering { Numbering }
import ./wording { Wording }

// `middle` is the middle of the words' baseline.
pub type Figure = shape(Shape) | text(words: Wording, middle: Vec2, height: F64)

pub data Item { figure: Figure, color: Rgb }

// Odd pages are on the right.
pub type Hand = left | right

// How a drawing goes on a range's pages. A facing one is on both hands, and reflected on the left.
pub type Placement = alike | only(Hand) | facing

pub type Target = face(Face) | range(PageRange, Placement) | spread(Spread)

// Only these have page numbers. A spread has none, even where it lies on two pages.
pub fn Target.is_on_pages(self) -> Bool { self is :face(:page(_)) | :range(_, _) }

// A `draw` line, and the shapes that follow it.
pub data Drawing { line: Int, target: Target, items: List<Item> = [] }

// The drawings are in the file's order. So that a face doesn't have to look through all of them,
// the book is divided into sections, and each lists the drawings that touch it.
pub type Layout {
  pub readonly drawings: List<Drawing>,
  pub readonly numbering: Numbering,
  is_bare: List<Bool>,
  sections: List<List<Size>>,
}
  claim every section in 0..@sections.size { lists(@sections[section], @drawings, section) }

spec fn is_rising(indexes: [Size]) -> Bool {
  every later in 0..indexes.size {
    every earlier in 0..later { indexes[earlier] < indexes[later] }
  }
}

spec fn lists(indexes: [Size], drawings: [Drawing], section: Int) -> Bool {
  is_rising(indexes)
    and (every index in indexes { index < drawings.size })
    and every index in 0..drawings.size {
      if drawings[index].target.touches(section) { indexes.has(index) }
    }
}

// Which faces a drawing is painted on.
spec fn Layout.is_on(self, target: Target, face: Face) -> Bool {
  match (target, face) {
    (:face(own), _) => own == face
    (:spread(spread), _) => [spread.left, spread.right].has(face)
    (:range(range, placement), :page(page)) => {
      range.first <= page <= range.last
        and (placement != :only(:right) or page % 2 == 1)
        and (placement != :only(:left) or page % 2 == 0)
        and @is_bare.get(page) == false
    }
    else => false
  }
}

const section_pages = 1024

pub fn Layout.new(
  binding: Binding,
  take drawings: List<Drawing>,
  bare: [PageRange],
  take numbering: Numbering,
) -> Layout {
  require bare.all(range => range.last <= binding.pages)
  claim identical(result.drawings, old drawings)
    and result.numbering.by_page == (old numbering).by_page
  claim every page in 1..=binding.pages {
    result.is_bare.get(page) == bare.any(range => range.has(page))
  }

  // This takes in the blank side after an odd last page.
  last = 2 * binding.sheets()
  indexes = List<Size>.filled_by(drawings.size, index => index)
  sections = List.filled_by(section_of(:page(last)) + 1, section => {
    indexes.filter(index => drawings[index].target.touches(section))
  })

  Layout { drawings, numbering, is_bare: covered_pages(bare, last), sections }
}

// Says of each page, from 0 to `last`, whether any of the ranges has it. Going through every page
// of every range would take too long where many overlap.
fn covered_pages(ranges: [PageRange], last: Size) -> List<Bool> {
  claim result.size == last + 1
  claim every page in 0..=last {
    result[page] == any range in ranges { range.has(page) }
  }

  // For each page, the first one beyond the longest range that starts there, or else 0.
  var ends = List.filled(last + 1, 0)
  for at, range in ranges {
    invariant every page in 0..=last {
      ends[page] == 0
        or any done in ranges[..at] { done.first == page and done.last + 1 == ends[page] }
    }

    ends[range.first] = max(ends[range.first], range.last + 1)
  }

  var is_covered = List<Bool>(), furthest = 0
  for page, end in ends {
    invariant every range in ranges {
      if range.first < page { range.last < furthest }
    }

    invariant furthest == 0
      or any range in ranges { range.first < page and range.last + 1 == furthest }

    furthest = max(furthest, end)
    is_covered.push(page < furthest)
  }

  is_covered
}

fn section_of(face: Face) -> Int {
  if face is :page(page) { page / section_pages } else { 0 }
}

fn Target.touches(self, section: Int) -> Bool {
  match self {
    :face(face) => section_of(face) == section
    :range(range, _) => section_of(:page(range.first)) <= section <= section_of(:page(range.last))
    :spread(spread) => section_of(spread.left) == section or section_of(spread.right) == section
  }
}

fn hand_of(page: Int) -> Hand {
  if page % 2 == 1 { :right } else { :left }
}

fn Layout.reaches(self, target: Target, face: Face) -> Bool {
  match target {
    :face(own) => face == own
    :spread(spread) => face == spread.left or face == spread.right
    :range(range, placement) => {
      :page(page) = face else return false
      if placement is :only(hand) and hand != hand_of(page) { return false }
      range.has(page) and not @is_bare[page]
    }
  }
}

// The indexes of the drawings that reach the face, in the file's order.
pub fn Layout.reaching(self, face: Face) -> List<Size> {
  claim is_rising(result) and every index in result { index < @drawings.size }
  claim every index in 0..@drawings.size {
    result.has(index) == @is_on(@drawings[index].target, face)
  }

  @sections[section_of(face)].filter(index => @reaches(@drawings[index].target, face))
}

// Where a drawing's top left corner is on a face that it reaches. Both halves of a spread get all
// of its shapes, and each is cut off at its own edge.
fn Target.origin_on(self, face: Face, page_width: F64) -> Vec2 {
  is_right_half = self is :spread(spread) and face == spread.right
  vec2(if is_right_half { -page_width } else { 0.0 }, 0.0)
}

fn Target.is_reflected_on(self, face: Face) -> Bool {
  claim if self is not :range(_, :facing) { not result }
  claim if self is :range(_, :facing) and face is :page(page) and page >= 1 {
    result == (page % 2 == 0)
  }

  self is :range(_, :facing) and face is :page(page) and hand_of(page) == :left
}

// All that's painted on the face, from the bottom up.
pub fn Layout.marks(self, face: Face, page_width: F64) -> List<Mark> {
  var marks = List<Mark>()
  for index in @reaching(face) {
    drawing = @drawings[index]
    origin = drawing.target.origin_on(face, page_width)
    is_reflected = drawing.target.is_reflected_on(face)
    number = if face is :page(page) { @numbering.label(page) } else { none }
    for item in drawing.items {
      shapes = if is_reflected {
        item.figure.reflected(page_width).shapes(origin, number)
      } else {
        item.figure.shapes(origin, number)
      }

      for shape in take shapes { marks.push(Mark { shape, color: item.color }) }
    }
  }

  marks
}

// No page may read mirrored, so words only move to the other side of it.
fn Figure.reflected(self, page_width: F64) -> Figure {
  claim if self is :text(words, middle, height) {
    identical(result, Figure.text(words, vec2(page_width - middle.x, middle.y), height))
  }

  match self {
    :shape(shape) => :shape(shape.reflected(page_width))
    :text(words, middle, height) => :text(words, reflect(middle, page_width), height)
  }
}

// `number` is the page's, if it has one.
pub fn Figure.shapes(self, origin: Vec2, number: Text?) -> List<Shape> {
  match self {
    :shape(shape) => [shape.moved(origin)]
    :text(words, middle, height) => lettering.write(words.glyphs(number), origin + middle, height)
  }
}
