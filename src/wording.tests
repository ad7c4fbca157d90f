fn spelled(text: Str, number: Text?) -> Text {
  Wording.read(text, is_on_pages: true).glyphs(number).map(glyph => "{glyph.character}").join("")
}

test "each # becomes the number, and only words that have one need it" {
  expect spelled("No. #-#", "1234567890") == "NO. 1234567890-1234567890"
  expect spelled("#", "MDCLXVI") == "MDCLXVI"
  expect spelled("No. #", none) == "" and spelled("No.", none) == "NO."
}

test "a bad character is reported before a misplaced #" {
  message = "expected A to Z, 0 to 9 or one of .,-'!?, but found 'é'"
  expect Wording.read("# né &", is_on_pages: each(false, true)) fails Mistake { message }
}
