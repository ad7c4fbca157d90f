// Capitals and digits as pen strokes, for titles and page numbers.
import vectors { vec2 }
import ./art { Shape }
import ./geometry { Vec2 }

// A glyph is drawn on a grid that's 6 wide and 8 high, with y running down to the baseline.
const glyph_width = 6.0
const glyph_height = 8.0
const advance = 8.4
const pen_width = 1.0

pub data NoGlyph { character: Char }

// Each word is one stroke, and each pair of digits in it is an x and a y.
table strokes(character: Char) -> Str? {
  ' '  => ""
  'A'  => "083068 1555"
  'B'  => "04445363615040000848586765544404"
  'C'  => "61402011030517284867"
  'D'  => "000838576563513000"
  'E'  => "60000868 0444"
  'F'  => "600008 0444"
  'G'  => "614020110305172848676444"
  'H'  => "0008 6068 0464"
  'I'  => "3038 1050 1858"
  'J'  => "5056473828170605"
  'K'  => "0008 6005 2468"
  'L'  => "000868"
  'M'  => "0800356068"
  'N'  => "08006860"
  'O'  => "20110305172848576563514020"
  'P'  => "08005061635404"
  'Q'  => "20110305172848576563514020 4668"
  'R'  => "08005061635404 3468"
  'S'  => "615010010314546567581807"
  'T'  => "0060 3038"
  'U'  => "0006172848576660"
  'V'  => "003860"
  'W'  => "0018335860"
  'X'  => "0068 6008"
  'Y'  => "003460 3438"
  'Z'  => "00600868"
  '0'  => "201216284856524020"
  '1'  => "123038 1858"
  '2'  => "01105061630868"
  '3'  => "01105061635424 546567581807"
  '4'  => "48400666"
  '5'  => "600003536467581807"
  '6'  => "50200207185867655404"
  '7'  => "006028"
  '8'  => "14030110506163541405071858676554"
  '9'  => "18486661501001031464"
  '.'  => "3838"
  ','  => "3729"
  '-'  => "1454"
  '\'' => "3032"
  '!'  => "3035 3838"
  '?'  => "0110506162343535 3838"
  else => none
}

pub fn has_glyph(character: Char) -> Bool { strokes(character.upper_ascii()) is not none }

// `middle` is the middle of the baseline. Small letters are drawn as capitals.
pub fn write(text: Str, middle: Vec2, height: F64) -> List<Shape> {
  unit = height / glyph_height
  width = F64(text.char_count() - 1) * advance + glyph_width
  var shapes = List<Shape>(), corner = vec2(-width / 2.0, -glyph_height)
  for character in text.chars {
    glyph = strokes(character.upper_ascii()) else fail NoGlyph { character }
    for stroke in glyph.words() {
      points = List.filled_by(stroke.size / 2, i => {
        on_grid = vec2(F64(stroke[2 * i] - '0'), F64(stroke[2 * i + 1] - '0'))
        middle + (corner + on_grid).scale(unit)
      })

      shapes.push(:line(points, pen_width * unit))
    }

    corner.x += advance
  }

  shapes
}
