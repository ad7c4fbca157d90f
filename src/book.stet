// The book as the bookbinder describes it.
import shading { Rgb }
import ./art { Artwork }
import ./binding { Binding, Face }
import ./film { Pause }

// From tissue to card.
pub type Stiffness = Int where 1 <= it <= 10

// The paper. Lengths are in millimeters, here and everywhere else.
pub data Stock {
  width: F64 = 148.0,
  height: F64 = 210.0,
  thickness: F64 = 0.2,
  stiffness: Stiffness = 4,
}

// A face that has no artwork is blank.
pub data Book {
  binding: Binding,
  stock: Stock,
  paper: Rgb,
  cloth: Rgb,
  artwork: Map<Face, Artwork>,
  pauses: List<Pause>,
}

pub fn ground_color(face: Face, paper: Rgb, cloth: Rgb) -> Rgb {
  if face is :front | :back { cloth } else { paper }
}
