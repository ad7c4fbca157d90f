// Capitals and digits as pen strokes, for titles and page numbers.
import vectors { vec2 }
import ./art { Shape }
import ./geometry { Vec2 }

// A glyph is drawn on a grid that's 6 wide and 8 high, with y running down to the baseline.
const glyph_width = 6.0
const glyph_height = 8.0
const advance = 8.4
const pen_width = 1.0

// Each word of `strokes` is one stroke, and each pair of digits in it is an x and a y.
pub table Glyph | character: Char | strokes: Str {
  space         | ' '             | ""
  a             | 'A'             | "083068 1555"
  b             | 'B'             | "04445363615040000848586765544404"
  c             | 'C'             | "61402011030517284867"
  d             | 'D'             | "000838576563513000"
  e             | 'E'             | "60000868 0444"
  f             | 'F'             | "600008 0444"
  g             | 'G'             | "614020110305172848676444"
  h             | 'H'             | "0008 6068 0464"
  i             | 'I'             | "3038 1050 1858"
  j             | 'J'             | "5056473828170605"
  k             | 'K'             | "0008 6005 2468"
  l             | 'L'             | "000868"
  m             | 'M'             | "0800356068"
  n             | 'N'             | "08006860"
  o             | 'O'             | "20110305172848576563514020"
  p             | 'P'             | "08005061635404"
  q             | 'Q'             | "20110305172848576563514020 4668"
  r             | 'R'             | "08005061635404 3468"
  s             | 'S'             | "615010010314546567581807"
  t             | 'T'             | "0060 3038"
  u             | 'U'             | "0006172848576660"
  v             | 'V'             | "003860"
  w             | 'W'             | "0018335860"
  x             | 'X'             | "0068 6008"
  y             | 'Y'             | "003460 3438"
  z             | 'Z'             | "00600868"
  zero          | '0'             | "201216284856524020"
  one           | '1'             | "123038 1858"
  two           | '2'             | "01105061630868"
  three         | '3'             | "01105061635424 546567581807"
  four          | '4'             | "48400666"
  five          | '5'             | "600003536467581807"
  six           | '6'             | "50200207185867655404"
  seven         | '7'             | "006028"
  eight         | '8'             | "14030110506163541405071858676554"
  nine          | '9'             | "18486661501001031464"
  period        | '.'             | "3838"
  comma         | ','             | "3729"
  hyphen        | '-'             | "1454"
  apostrophe    | '\''            | "3032"
  exclamation   | '!'             | "3035 3838"
  question      | '?'             | "0110506162343535 3838"
}

const glyph_by_code = List.filled_by(128, code => {
  Glyph.all.first_where(glyph => glyph.character == Char(u8(code)).upper_ascii())
})

// Small letters are drawn as capitals.
pub fn Glyph.of(character: Char) -> Glyph? { try glyph_by_code.get(Int(character)) }

// `middle` is the middle of the baseline.
pub fn write(glyphs: [Glyph], middle: Vec2, height: F64) -> List<Shape> {
  unit = height / glyph_height
  width = F64(glyphs.size - 1) * advance + glyph_width
  var shapes = List<Shape>(), corner = vec2(-width / 2.0, -glyph_height)
  for glyph in glyphs {
    for stroke in glyph.strokes.words() {
      points = List.filled_by(stroke.size / 2, i => {
        on_grid = vec2(F64(stroke[2 * i] - '0'), F64(stroke[2 * i + 1] - '0'))
        middle + (corner + on_grid).scale(unit)
      })

      shapes.push(:line(points, pen_width * unit))
    }

    corner.x += advance
  }

  shapes
}
