import ./helpers { square, written }

const sample = """
  pages 6  // A comment.
  thickness 0.5
  stiffness 9
  pause 5 1.1
  pause inside-front 2

  draw 3
    rect #ff0000 10 20 30 5
    disc #00ff00 50 50 4
    ring #0000ff 2 50 80 10
    polygon #000000 70 10 90 10 90 30
    line #ffffff 2 10 100 30 100 30 120
    text #ffff00 16 70 140 I I
  draw back
  size 100 150
  paper #808080
  cloth #102030
  """

test "settings and pauses are read, wherever they stand" {
  read = parse(sample)
  expect read.binding.pages == 6
  expect read.stock == Stock { width: 100.0, height: 150.0, thickness: 0.5, stiffness: 9 }
  expect read.pauses
    == [Pause { face: :page(5), ms: 1100 }, Pause { face: :inside_front, ms: 2000 }]
  expect read.artwork(:back).color_at(vec2(1.0, 1.0), square(0.1)) == srgb(0x102030)
}

test "every pause is kept, in order and to the millisecond" (wishes: List<(u8, u32)>) {
  var text = "pages 5\npause 1 1\n"
  var asked: List<(Face, Int)> = [(:page(1), 1000)]
  for (pick, time) in wishes {
    (word, face) = match pick % 9 {
      0 => ("front", Face.front)
      6 => ("inside-front", :inside_front)
      7 => ("inside-back", :inside_back)
      8 => ("back", :back)
      else => ("{pick % 9}", :page(Int(pick % 9)))
    }

    ms = Int(time) % 86_400_000 + 1
    text.add("pause {word} {ms / 1000}.{(ms % 1000).zero_pad(3)}\n")
    asked.push((face, ms))
  }

  expect parse(text).pauses.map(pause => (pause.face, Int(pause.ms))) == asked
}

test "each range is accepted up to its ends, and no further" {
  for (setting, accepted, refused) in [
    ("pause 1", ["0.001", "86400"], ["0.0011", "86400.001"]),
    ("size 100", ["10", "2000"], ["9.99", "2000.01"]),
    ("thickness", ["0.01", "5"], ["0.009", "5.01"]),
    ("stiffness", ["1", "10"], ["0", "11"]),
  ] {
    for value in accepted {
      expect parse("pages 1\npause 1 1\n{setting} {value}") succeeds
    }

    for value in refused {
      expect parse("pages 1\npause 1 1\n{setting} {value}") fails BadBook { line: 3, .. }
    }
  }

  expect parse("pages 100000\npause 100000 1\nsize 2000 2000\nthickness 0.04") succeeds
  for pages in [0, 100_001] { expect parse("pages {pages}") fails BadBook { line: 1, .. } }
}

// These lengths are in ten-thousandths of a millimeter, so that some fall on a tie.
type FineThickness = Int where 100 <= it <= 50_000

fn in_mm(length: Int) -> Text { "{length / 10_000}.{(length % 10_000).zero_pad(4)}" }

test "a book is refused just when its sheets are thicker than its pages are wide" (
  drawn: u16,
  thickness: FineThickness,
  is_odd: Bool,
  is_tall: Bool,
  first_line: u8,
) {
  // The widths are close to the sheets' thickness, and have to be from 10 to 2000 mm.
  (fewest, most) = (100_012.ceil_div(thickness), min(19_999_988 / thickness, 50_000))
  sheets = fewest + drawn % (most - fewest + 1)
  block = sheets * thickness
  for width in block - 12..=block + 12 {
    lines = [
      "pages {2 * sheets - if is_odd { 1 } else { 0 }}\npause 1 1",
      "size {in_mm(width)} {if is_tall { 2000 } else { 10 }}",
      "thickness {in_mm(thickness)}",
    ]
    text = List.filled_by(3, i => copy lines[(i + Int(first_line)) % 3]).join("\n")
    (thick, wide) = ((block + 5) / 10, (width + 5) / 10)
    if thick <= wide {
      expect parse(text) succeeds
    } else {
      (a, b) = (F64(thick) / 1000.0, F64(wide) / 1000.0)
      message = "the sheets together are {a} mm thick, but the pages are only {b} mm wide"
      expect parse(text) fails BadBook { line: none, message }
    }
  }
}

test "a book that's exactly as thick as it's wide is accepted, even on a tie" {
  // As floats, 1533 sheets of 0.0105 mm would round up to 16.097, and the width down to 16.096.
  expect parse("pages 3066\npause 1 1\nthickness 0.0105\nsize 16.0965 10") succeeds
}

test "any other mistake is reported before a book's thickness" {
  expect parse("pages 5000\npause 5001 1") fails BadBook { line: 2, .. }
  expect parse("pages 5000\npause 1 1\nstar") fails BadBook { line: 3, .. }
  expect parse("pages 5000") fails BadBook { line: none, message: "there's no 'pause' line" }
}

test "the blank side after an odd last page can't be drawn on or paused on" {
  expect parse("pages 3\npause 3 1\ndraw 3") succeeds
  expect parse("pages 3\npause 3 1\n{each("draw 4", "pause 4 1")}") fails BadBook { line: 3, .. }
}

test "words are written in their order, with one space between them" {
  var words = Fields("8 50 20 At  last -  ho! // Not this.")
  expect read_figure(:text, :face(:front), edit words).shapes(vec2(0.0, 0.0), none)
    == written("AT LAST - HO!", vec2(50.0, 20.0), 8.0)
}

test "each face gets its own shapes, with later ones on top" {
  read = parse("""
    pages 2
    pause 1 1
    draw 2
      rect #ff0000 0 0 20 20
      rect #0000ff 10 0 20 20
    draw 1
      rect #00ff00 0 0 10 20
    """)
  for (page, x, hex) in [
    (2, 5.0, 0xff0000),
    (2, 15.0, 0x0000ff),
    (1, 5.0, 0x00ff00),
    (1, 15.0, 0xf7f1e3),
  ] {
    color = read.artwork(:page(page)).color_at(vec2(x, 10.0), square(0.1))
    expect color.to_srgb().opaque().to_bytes() == srgb(u32(hex)).to_srgb().opaque().to_bytes()
  }
}

test "each shape lands where it was put" {
  read = parse(sample)
  for (x, y, hex) in [
    (39.0, 24.0, 0xff0000),
    (39.0, 26.0, 0x808080),
    (53.0, 50.0, 0x00ff00),
    (60.5, 80.0, 0x0000ff),
    (50.0, 80.0, 0x808080),
    (85.0, 15.0, 0x000000),
    (86.8, 132.0, 0xffff00),
    (30.5, 110.0, 0xffffff),
  ] {
    color = read.artwork(:page(3)).color_at(vec2(x, y), square(0.1))
    expect color.to_srgb().opaque().to_bytes() == srgb(u32(hex)).to_srgb().opaque().to_bytes()
  }
}

test "a mistake is reported with its line" {
  faces = "a page from 1 to 4, front, inside-front, inside-back or back"
  seconds = "seconds from 0.001 to 86400, to three places at most"
  cases: List<(Text, Text)> = [
    ("pause 5 1", "expected {faces}, but found '5'"),
    ("draw 0", "expected {faces}, but found '0'"),
    ("pause 1", "expected {seconds}, but the line ends"),
    ("pause 1 0", "expected {seconds}, but found '0'"),
    ("draw 1", "page 1 was already given"),
    ("pages 8", "'pages' was already given"),
    ("stiffness 11", "expected a stiffness from 1 to 10, but found '11'"),
    ("size nan 100", "expected a width from 10 to 2000, but found 'nan'"),
    ("paper #fff", "expected a color such as #c0392b, but found '#fff'"),
    ("disc #000000 1 1 -1", "expected a radius from 0 to 100000, but found '-1'"),
    ("disc #000000 1 1 1 1", "expected the end of the line, but found '1'"),
    ("polygon #000000 0 0 1 1", "expected an x from -100000 to 100000, but the line ends"),
    ("text #000000 5 1 1 A&B", "expected A to Z, 0 to 9 or one of .,-'!?, but found '&'"),
    ("star", "expected a setting, a shape, 'draw' or 'pause', but found 'star'"),
  ]
  for (line, message) in cases {
    expect parse("pages 4\ndraw 1\n{line}") fails BadBook { line: 3, message }
  }
}

test "a range has to be in order, and within the book" {
  keyword = each("draw", "bare")
  for range in ["1-1", "1-9", "9-9"] {
    expect parse("pages 9\npause 1 1\n{keyword} {range}") succeeds
  }

  for range in ["0-3", "4-3", "1-10", "10-10", "3-", "1-2-3", "1--2", "1-back"] {
    message = "expected a range such as 1-9, in order and within the book, but found '{range}'"
    expect parse("pages 9\npause 1 1\n{keyword} {range}") fails BadBook { line: 3, message }
  }
}

test "a mistake in laying out the pages is reported with its line" {
  cases: List<(Text, Text)> = [
    ("draw 1-4 odd", "expected left, right or facing, but found 'odd'"),
    ("draw 1-4 left right", "expected the end of the line, but found 'right'"),
    ("draw 3 right", "expected the end of the line, but found 'right'"),
    ("bare 1-4 left", "expected the end of the line, but found 'left'"),
    ("bare 10", "expected a page from 1 to 9, but found '10'"),
    ("bare front", "expected a page from 1 to 9, but found 'front'"),
    ("number 9 roman", "expected a range such as 1-9, in order and within the book, but found '9'"),
    ("number 1-2 arabic", "expected roman or none, but found 'arabic'"),
    ("number 1-2", "expected roman or none, but the line ends"),
    ("bare", "expected a page from 1 to 9, but the line ends"),
  ]
  for (line, message) in cases {
    expect parse("pages 9\ndraw 1\n{line}") fails BadBook { line: 3, message }
  }
}

test "only a range takes facing, and never with left or right" {
  message = "expected the end of the line, but found"
  for (start, word) in [
    ("draw 1-4 facing", "left"),
    ("draw 1-4 facing", "right"),
    ("draw 1-4 facing", "facing"),
    ("draw 1-4 left", "facing"),
    ("draw 1-4 right", "facing"),
    ("draw 4", "facing"),
    ("draw back", "facing"),
    ("draw spread 4", "facing"),
    ("bare 1-4", "facing"),
    ("number 1-4 roman", "facing"),
  ] {
    expect parse("pages 9\npause 1 1\n{start}") succeeds
    expect parse("pages 9\npause 1 1\n{start} {word}") fails BadBook {
      line: 3,
      message: "{message} '{word}'",
    }
  }

  for line in ["facing", "draw facing", "draw facing 1-4", "draw spread 2-3 facing"] {
    expect parse("pages 9\npause 1 1\n{line}") fails BadBook { line: 3, .. }
  }
}

test "a spread needs two faces that lie open, and that can both be drawn on" {
  message = "a spread can't be on a closed book, or on the blank side after an odd last page"
  for (pages, face) in [(4, "front"), (4, "back"), (5, "inside-back"), (1, "inside-back")] {
    expect parse("pages {pages}\npause 1 1\ndraw spread {face}") fails BadBook { line: 3, message }
  }

  for rest in ["", "0", "6", "2-3", "3 left"] {
    expect parse("pages 5\npause 1 1\ndraw spread {rest}") fails BadBook { line: 3, .. }
  }
}

test "a cover or a spread can't ask for a page number" {
  face = each("front", "inside-front", "inside-back", "back", "spread 2", "spread inside-front")
  start = "pages 4\npause 1 1\ndraw {face}\ntext #000000 5 9 9"
  expect parse("{start} One // Not #2.") succeeds
  expect parse("{start} No.#") fails BadBook {
    line: 4,
    message: "a cover or a spread has no page number for '#'",
  }
}

test "words are checked even if they'd be on no page" {
  start = "pages 4\npause 1 1\n{each("draw 3-3 left", "draw 3")}\ntext #000000 5 9 9"
  expect parse("{start} # & #\nnumber 1-4 none") fails BadBook { line: 4, .. }
}

test "nothing is laid out before the count of pages" {
  message = "a 'pages' line has to come before this"
  for line in ["draw 1-2", "bare 1", "bare 1-2", "draw spread 1", "number 1-2 none"] {
    expect parse("{line}\npages 2\npause 1 1") fails BadBook { line: 1, message }
  }
}

test "a book needs its count of pages first, and a pause" {
  expect parse("") fails BadBook { line: none, message: "there's no 'pages' line" }
  expect parse("pages 2") fails BadBook { line: none, message: "there's no 'pause' line" }
  expect parse("pause 1 1\npages 2") fails BadBook { line: 1, .. }
  expect parse("pages 2\ndisc #000000 1 1 1") fails BadBook { line: 2, .. }
}

test "a damaged file is refused, or pauses only on pages that it has" (at: u16, new_byte: u8?) {
  var bytes = copy sample.bytes
  index = Int(at) % bytes.size
  if new_byte is some(byte) { bytes[index] = byte } else { bytes.truncate(index) }
  read = parse(bytes.utf8_lossy()) catch _ { return }
  expect read.pauses.all(pause => read.binding.has(pause.face))
}
