// What's drawn where in the book.
import shading { Rgb }
import ./art { Mark, Point, Shape }
import ./binding { Face }
import ./lettering

// Words are lettered only when their face is in sight. `middle` is the middle of their baseline.
pub type Figure = shape(Shape) | text(words: Text, middle: Point, height: F64)

pub data Item { figure: Figure, color: Rgb }

// A `draw` line, and the shapes that follow it.
pub data Drawing { face: Face, items: List<Item> = [] }

pub type Layout { drawings: Map<Face, Drawing> }

pub fn Layout.new(take drawings: List<Drawing>) -> Layout {
  var by_face = Map<Face, Drawing>()
  for drawing in take drawings { by_face[drawing.face] = drawing }
  Layout { drawings: by_face }
}

// All that's painted on the face, from the bottom up.
pub fn Layout.marks(self, face: Face) -> List<Mark> {
  var marks = List<Mark>()
  drawing = @drawings.get(face) else return marks
  for item in drawing.items {
    for shape in take item.figure.shapes() { marks.push(Mark { shape, color: item.color }) }
  }

  marks
}

pub fn Figure.shapes(self) -> List<Shape> {
  match self {
    :shape(shape) => [shape]
    :text(words, middle, height) => {
      lettering.write(words, middle, height) catch _ { panic("words are checked as they're read") }
    }
  }
}
