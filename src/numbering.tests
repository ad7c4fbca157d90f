import ./book_file { BadBook }

fn numbered(pages: Int, lines: Str) -> Numbering {
  text = "pages {pages}\npause 1 1\n{lines}\nsize 500 500\nthickness 0.01"
  book_file.parse(text).layout.numbering
}

test "roman and arabic each count their own pages, whatever the order of the lines" {
  numbering = numbered(
    416,
    each(
      "number 1-12 roman\nnumber 201-208 none\nnumber 415-416 roman",
      "number 415-416 roman\nnumber 201-208 none\nnumber 1-12 roman",
    ),
  )
  expect [1, 12, 13, 200, 201, 208, 209, 414, 415].map(page => numbering.label(page))
    == ["I", "XII", "1", "188", none, none, "189", "394", "XIII"]
}

test "a number has no commas" { expect numbered(100_000, "").label(100_000) == "100000" }

test "every roman number is spelled digit by digit" {
  thousands = ["", "M", "MM", "MMM"]
  hundreds = ["", "C", "CC", "CCC", "CD", "D", "DC", "DCC", "DCCC", "CM"]
  tens = ["", "X", "XX", "XXX", "XL", "L", "LX", "LXX", "LXXX", "XC"]
  ones = ["", "I", "II", "III", "IV", "V", "VI", "VII", "VIII", "IX"]
  numbering = numbered(3999, "number 1-3999 roman")
  for n in 1..=3999 {
    expect numbering.label(n)
      == "{thousands[n / 1000]}{hundreds[n / 100 % 10]}{tens[n / 10 % 10]}{ones[n % 10]}"
  }
}

test "a style can't split a sheet, but may end on an odd last page" {
  style = each("roman", "none")
  for range in ["2-4", "2-3", "1-3", "3-3", "8-9"] {
    expect numbered(9, "number {range} {style}") fails BadBook {
      line: 3,
      message: Refusal.splits_sheet.message,
    }
  }

  for range in ["1-2", "3-8", "7-9", "9-9"] {
    expect numbered(9, "number {range} {style}") succeeds
  }
}

test "ranges of numbers may meet, but not overlap, even in the same style" {
  lines = "number 5-10 {each("roman", "none")}\nnumber"
  for range in ["1-6", "5-10", "7-8", "9-12", "1-20"] {
    expect numbered(20, "{lines} {range} roman") fails BadBook {
      line: 4,
      message: Refusal.overlaps.message,
    }
  }

  for range in ["1-4", "11-20"] { expect numbered(20, "{lines} {range} roman") succeeds }
}

test "the line that brings the roman pages above 3999 is refused" {
  earlier = "number 1-2000 roman\nnumber 2001-7000 none"
  expect numbered(8999, "{earlier}\nnumber 7001-8999 roman").label(8999) == "MMMCMXCIX"
  expect numbered(9000, "{earlier}\nnumber 7001-9000 roman") fails BadBook {
    line: 5,
    message: Refusal.too_many_roman.message,
  }
}
