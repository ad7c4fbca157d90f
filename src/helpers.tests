// Generated books, caught at some moment of a move.
import ./binding { Binding }
import ./book { Stiffness, Stock }
import ./motion { Move, Pose }

pub table Format | width: F64 | height: F64 {
  novel          | 148.0      | 210.0
  album          | 300.0      | 120.0
  ledger         | 60.0       | 300.0
  miniature      | 10.0       | 10.0
}

pub table Weight | thickness: F64 {
  tissue         | 0.01
  text           | 0.2
  card           | 1.0
  board          | 5.0
}

pub data Instant {
  format: Format,
  weight: Weight,
  stiffness: Stiffness,
  pages: u8,
  from: u8,
  distance: u8,
  time: u16,
}

pub fn Instant.stock(self) -> Stock {
  Stock {
    width: @format.width,
    height: @format.height,
    thickness: @weight.thickness,
    stiffness: @stiffness,
  }
}

pub fn Instant.move(self) -> Move {
  binding = Binding { pages: Int(@pages) + 1 }
  openings = binding.leaves() + 1
  from = Int(@from) % openings
  Move.toward(binding, from, (from + 1 + Int(@distance) % (openings - 1)) % openings)
}

// The multiplier spreads the small numbers that a test favors over the whole move.
pub fn Instant.ms(self) -> Int { Int(@time) * 137 % @move().duration_ms() }

pub fn Instant.pose(self) -> Pose { @move().pose(@ms()) }
