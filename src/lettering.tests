import shading { black, white }
import ./art { Artwork, Mark }
import ./helpers { square, written }

test "an L stands on its baseline, and is centered" {
  expect written("l", vec2(50.0, 20.0), 8.0)
    == [:line([vec2(47.0, 12.0), vec2(47.0, 20.0), vec2(53.0, 20.0)], 1.0)]
}

test "every glyph is made of whole strokes, and no two are the same" {
  glyphs = Glyph.all.map(glyph => glyph.strokes)
  expect glyphs.size == 43 and glyphs.all(glyph => glyphs.count(other => other == glyph) == 1)
  for glyph in glyphs {
    expect glyph.words().all(stroke => stroke.size >= 4 and stroke.size % 2 == 0)
  }
}

const alphabet = "ABCDEFGHIJKLMNOPQRSTUVWXYZ0123456789.,-'!?"

test "only the alphabet and the space have glyphs, and a small letter has its capital's" {
  for code in 0..0x250 {
    character = Char.of(u32(code)) else panic("these are all characters")
    capital = character.upper_ascii()
    is_known = "{alphabet} ".contains("{capital}")
    expect Glyph.of(character)?.character == if is_known { capital } else { none }
  }
}

fn points_of(shapes: [Shape]) -> List<Vec2> {
  shapes.flat_map(shape => {
    :line(points, _) = shape else panic("letters are made of lines")
    points
  })
}

test "letters run from left to right, evenly spaced about the middle" (picks: List<u8>) {
  letters = picks.map(pick => "{(alphabet + " ").char_list()[Int(pick) % 43]}")
  together = points_of(written(letters.join(""), vec2(70.0, 30.0), 16.0))
  var alone = List<Vec2>(), x = 70.0 - 16.8 * F64(letters.size - 1) / 2.0
  for letter in letters {
    alone.append(points_of(written(letter, vec2(x, 30.0), 16.0)))
    x += 16.8
  }

  expect together.size == alone.size
  for i, point in together { expect (point - alone[i]).length() < 1e-9 }
}

// Draws each character by itself, with a # for each point of its grid that the pen touches.
fn specimen(characters: Str) -> Text {
  glyphs = characters.char_list().map(character => {
    marks = written("{character}", vec2(4.0, 9.0), 8.0).map(shape => Mark { shape, color: white })
    Artwork(vec2(8.0, 10.0), black, marks)
  })

  var text = ""
  for y in 1..=9 {
    rows = glyphs.map(glyph => {
      inks = List.filled_by(7, x => glyph.color_at(vec2(F64(x + 1), F64(y)), square(0.01)).r)
      inks.map(ink => if ink > 0.0 { "#" } else { " " }).join("")
    })

    text.add(rows.join("  ").trim_end() + "\n")
  }

  text
}

// Read the file by eye if you change it. It's the only check that a glyph looks like its character.
const expected_specimen: [u8] = embed "lettering.specimen"

test "every glyph is the right way round" {
  lines = alphabet.bytes.chunks(11).map(chunk => specimen(chunk.utf8_lossy()))
  expect lines.join("\n") == expected_specimen.utf8_lossy()
}
