// Describes a page in words: the number that it carries, and the `draw` lines that reach it.
import ./layout { Layout }

pub fn row(layout: Layout, page: Int) -> Text {
  number = if layout.numbering.label(page) is some(label) {
    "numbered {label}"
  } else {
    "unnumbered"
  }

  lines = layout.reaching(:page(page)).map(index => "{layout.drawings[index].line}")
  contents = match lines {
    [] => "blank"
    [line] => "line {line}"
    else => "lines {lines.join(", ")}"
  }

  "page {page}, {number}: {contents}\n"
}
