// Which page is printed where.
//
// A leaf is anything that turns. Leaf 0 is the front cover, leaves 1 to `sheets` are paper, and the
// last leaf is the back cover. An opening is a count of the leaves that lie on the left.

pub const max_pages = 100_000

pub type PageCount = Int where 1 <= it <= max_pages

pub data Binding { pages: PageCount }

// The recto of a leaf faces up while it lies on the right, and the verso while it lies on the left.
pub type Side = recto | verso

pub type Face = front | inside_front | page(Int) | inside_back | back

// It takes in both of its ends.
pub data PageRange { first: Int, last: Int } where 1 <= first <= last <= max_pages

pub fn PageRange.has(self, page: Int) -> Bool { @first <= page <= @last }

pub fn Face.label(self) -> Text {
  match self {
    :front => "the front cover"
    :inside_front => "the inside of the front cover"
    :page(number) => "page {number}"
    :inside_back => "the inside of the back cover"
    :back => "the back cover"
  }
}

// An odd count of pages leaves the last sheet with a blank verso.
pub fn Binding.sheets(self) -> Size {
  claim @pages <= 2 * result <= @pages + 1

  (@pages + 1) / 2
}

pub fn Binding.leaves(self) -> Int {
  // Two of them are covers, and the rest are just enough for the pages.
  claim @pages <= 2 * (result - 2) <= @pages + 1

  @sheets() + 2
}

pub fn Binding.is_cover(self, leaf: Int) -> Bool {
  claim if 0 <= leaf < @leaves() { result == (@face(leaf, :recto) is not :page(_)) }

  leaf == 0 or leaf == @leaves() - 1
}

pub fn Binding.has(self, face: Face) -> Bool {
  if face is :page(number) { 1 <= number <= @pages } else { true }
}

pub fn Binding.face(self, leaf: Int, side: Side) -> Face {
  require 0 <= leaf < @leaves()

  // Each sheet carries its own two consecutive pages, and a cover carries none.
  claim if 1 <= leaf <= @sheets() {
    result is :page(number) and number == if side is :recto { 2 * leaf - 1 } else { 2 * leaf }
  } else {
    result is not :page(_)
  }

  // The outside of each cover faces away from the pages.
  claim if leaf == 0 {
    result == if side is :recto { :front } else { :inside_front }
  }

  claim if leaf > @sheets() {
    result == if side is :recto { :inside_back } else { :back }
  }

  match side {
    :recto if leaf == 0 => :front
    :verso if leaf == 0 => :inside_front
    :recto if leaf > @sheets() => :inside_back
    :verso if leaf > @sheets() => :back
    :recto => :page(2 * leaf - 1)
    :verso => :page(2 * leaf)
  }
}

// Whether the face is on top of one of the two stacks.
pub spec fn Binding.shows(self, opening: Int, face: Face) -> Bool {
  (0 < opening <= @leaves() and @face(opening - 1, :verso) == face)
    or (0 <= opening < @leaves() and @face(opening, :recto) == face)
}

pub fn Binding.opening_for(self, face: Face) -> Int {
  require @has(face)
  claim 0 <= result <= @leaves() and @shows(result, face)

  match face {
    :front => 0
    :inside_front => 1
    :page(number) => number / 2 + 1
    :inside_back => @leaves() - 1
    :back => @leaves()
  }
}

// Two faces that lie open side by side.
pub data Spread { left: Face, right: Face }

// This is none if the book is closed at that face, or shows the blank side after an odd last page.
pub fn Binding.spread_at(self, face: Face) -> Spread? {
  require @has(face)
  claim (result is none) == (face is :front | :back or (face is :inside_back and @pages % 2 == 1))

  // They're the tops of the left and the right stack, in a pause on that face.
  claim if result is some(spread) {
    spread.left == @face(@opening_for(face) - 1, :verso)
      and spread.right == @face(@opening_for(face), :recto)
      and (face == spread.left or face == spread.right)
      and spread.left != spread.right
      and @has(spread.left)
      and @has(spread.right)
  }

  if face is :front | :back { return none }
  opening = @opening_for(face)
  left = @face(opening - 1, :verso)
  if @has(left) { Spread { left, right: @face(opening, :recto) } } else { none }
}

pub proof fn no_face_is_printed_twice(book: Binding, a: Int, a_side: Side, b: Int, b_side: Side) {
  require 0 <= a < book.leaves(), 0 <= b < book.leaves()
  claim if book.face(a, a_side) == book.face(b, b_side) { a == b and a_side == b_side }
}

test "three pages take two sheets between the covers" {
  book = Binding { pages: 3 }
  faces = List.filled_by(book.leaves(), leaf => (book.face(leaf, :recto), book.face(leaf, :verso)))
  expect faces
    == [(:front, :inside_front), (:page(1), :page(2)), (:page(3), :page(4)), (:inside_back, :back)]
}

test "an even page faces the odd page after it" {
  book = Binding { pages: 4 }
  expect [1, 2, 3, 4].map(number => book.opening_for(:page(number))) == [1, 2, 2, 3]
}
