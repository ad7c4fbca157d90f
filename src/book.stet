// The book as the bookbinder describes it.
import shading { Rgb }
import ./art { Artwork }
import ./binding { Binding, Face }
import ./film { Pause }

// From tissue to card.
pub type Stiffness = Int where 1 <= it <= 10

// The paper. Lengths are in millimeters, here and everywhere else.
pub data Stock {
  width: F64 = 148.0,
  height: F64 = 210.0,
  thickness: F64 = 0.2,
  stiffness: Stiffness = 4,
}

// A sheet's thickness isn't rounded, so it has places for every digit that its float prints.
type SheetThickness = Decimal(18)
pub type Millimeters = Decimal(3)

pub data TooThick { thickness: Millimeters, width: Millimeters }

// Whether the sheets together are no thicker than a page is wide, to the nearest 0.001 mm.
pub spec fn can_be_bound(binding: Binding, stock: Stock) -> Bool {
  SheetThickness.from_float(stock.thickness, :half_up) is some(sheet)
    and Millimeters.from_float(stock.width, :half_up) is some(width)
    and binding.sheets() * sheet.units < width.units * 1_000_000_000_000_000 + 500_000_000_000_000
}

// A face that has no artwork is blank.
pub type Book {
  pub readonly binding: Binding,
  pub readonly stock: Stock,
  pub readonly paper: Rgb,
  pub readonly cloth: Rgb,
  pub readonly artwork: Map<Face, Artwork>,
  pub readonly pauses: List<Pause>,
}
  claim can_be_bound(@binding, @stock)

pub fn Book.new(
  binding: Binding,
  stock: Stock,
  paper: Rgb,
  cloth: Rgb,
  take artwork: Map<Face, Artwork>,
  take pauses: List<Pause>,
) -> Book {
  claim succeeds == can_be_bound(binding, stock)
  claim if succeeds { result.binding == binding and identical(result.stock, stock) }

  // In floats, a book that's exactly as thick as it's wide could round to a thicker one.
  sheet = SheetThickness.from_float(stock.thickness, :half_up) else panic("a sheet is 5 mm at most")
  width = Millimeters.from_float(stock.width, :half_up) else panic("a page is 2 m at most")
  thickness = stack_thickness(binding.sheets(), sheet)
  if thickness > width { fail TooThick { thickness, width } }

  Book { binding, stock, paper, cloth, artwork, pauses }
}

fn stack_thickness(sheets: Size, sheet: SheetThickness) -> Millimeters {
  require sheet > 0

  microns = sheet.units.mul_div(sheets, 1_000_000_000_000_000, :half_up)
  Millimeters.units(microns else panic("a book is 250 m at most"))
}

pub fn ground_color(face: Face, paper: Rgb, cloth: Rgb) -> Rgb {
  if face is :front | :back { cloth } else { paper }
}
