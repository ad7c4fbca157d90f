// The words of a `text`, and their rules: which characters they may have, and what a # stands for.
import ./fields { Mistake, unexpected }
import ./lettering { Glyph }

type Part = glyph(Glyph) | page_number

// It can only be made by reading it, so it has nothing that can't be drawn.
pub type Wording { parts: List<Part> }

// `is_on_pages` is false on a cover or a spread. A bad character is reported before a misplaced #.
pub fn Wording.read(text: Str, is_on_pages: Bool) -> Wording {
  var parts = List<Part>()
  parts.reserve(text.size)
  for character in text.chars { parts.push(read_part(character)) }
  if not is_on_pages and parts.has(:page_number) {
    fail Mistake { message: "a cover or a spread has no page number for '#'" }
  }

  Wording { parts }
}

fn read_part(character: Char) -> Part {
  if character == '#' { return :page_number }
  :glyph(Glyph.of(character) else fail unexpected("{character}", "A to Z, 0 to 9 or one of .,-'!?"))
}

// Each # becomes the page's number. Words that ask for one are left out of a page that has none.
pub fn Wording.glyphs(self, number: Text?) -> List<Glyph> {
  var glyphs = List<Glyph>()
  for part in @parts {
    match part {
      :glyph(glyph) => glyphs.push(glyph)
      :page_number => glyphs.append(numerals(number else return []))
    }
  }

  glyphs
}

fn numerals(number: Str) -> List<Glyph> {
  number.char_list().map(numeral => Glyph.of(numeral) else panic("a number is digits or capitals"))
}
