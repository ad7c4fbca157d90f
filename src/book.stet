// The book as the bookbinder describes it.
import shading { Rgb }
import vectors { vec2 }
import ./art { Artwork }
import ./binding { Binding, Face }
import ./film { Pause }
import ./layout { Layout }

// From tissue to card.
pub type Stiffness = Int where 1 <= it <= 10

// The paper. Lengths are in millimeters, here and everywhere else.
pub data Stock {
  width: F64 = 148.0,
  height: F64 = 210.0,
  thickness: F64 = 0.2,
  stiffness: Stiffness = 4,
}

// Every book has the same covers. This is how thick they are, so the table lies this far below 0.
pub const board = 2.5

// How far the covers stand out beyond the pages.
pub const overhang = 3.0

// A sheet's thickness isn't rounded, so it has places for every digit that its float prints.
type SheetThickness = Decimal(18)
pub type Millimeters = Decimal(3)

pub data TooThick { thickness: Millimeters, width: Millimeters }

// Whether the sheets together are no thicker than a page is wide, to the nearest 0.001 mm.
pub spec fn can_be_bound(binding: Binding, stock: Stock) -> Bool {
  SheetThickness.from_float(stock.thickness, :half_up) is some(sheet)
    and Millimeters.from_float(stock.width, :half_up) is some(width)
    and binding.sheets() * sheet.units < width.units * 1_000_000_000_000_000 + 500_000_000_000_000
}

pub type Book {
  pub readonly binding: Binding,
  pub readonly stock: Stock,
  pub readonly paper: Rgb,
  pub readonly cloth: Rgb,
  pub readonly layout: Layout,
  pub readonly pauses: List<Pause>,

  // The covers are in every frame, so their artwork is made only once.
  covers: Map<Face, Frozen<Artwork>>,
}
  claim can_be_bound(@binding, @stock)

pub fn Book.new(
  binding: Binding,
  stock: Stock,
  paper: Rgb,
  cloth: Rgb,
  take layout: Layout,
  take pauses: List<Pause>,
) -> Book {
  claim succeeds == can_be_bound(binding, stock)
  claim if succeeds { result.binding == binding and identical(result.stock, stock) }

  // In floats, a book that's exactly as thick as it's wide could round to a thicker one.
  sheet = SheetThickness.from_float(stock.thickness, :half_up) else panic("a sheet is 5 mm at most")
  width = Millimeters.from_float(stock.width, :half_up) else panic("a page is 2 m at most")
  thickness = stack_thickness(binding.sheets(), sheet)
  if thickness > width { fail TooThick { thickness, width } }

  grounds = [
    (Face.front, cloth),
    (Face.inside_front, paper),
    (Face.inside_back, paper),
    (Face.back, cloth),
  ]
  covers = Map.of(grounds, ((face, ground)) => (face, make_artwork(layout, stock, face, ground)))
  Book { binding, stock, paper, cloth, layout, pauses, covers }
}

fn stack_thickness(sheets: Size, sheet: SheetThickness) -> Millimeters {
  require sheet > 0

  microns = sheet.units.mul_div(sheets, 1_000_000_000_000_000, :half_up)
  Millimeters.units(microns else panic("a book is 250 m at most"))
}

pub fn Book.artwork(self, face: Face) -> Frozen<Artwork> {
  @covers.get(face) else make_artwork(@layout, @stock, face, @paper)
}

fn make_artwork(layout: Layout, stock: Stock, face: Face, ground: Rgb) -> Frozen<Artwork> {
  Frozen.of(Artwork(vec2(stock.width, stock.height), ground, layout.marks(face, stock.width)))
}
