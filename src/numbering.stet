// The number that each page carries. A page itself is always named by its place in the book.
import ./binding { PageRange }

const max_roman = 3999

pub type Style = arabic | roman | unnumbered

pub table Refusal | message: Str {
  splits_sheet    | "numbering has to start on an odd page, and end on an even page or the last"
  overlaps        | "an earlier 'number' line has some of these pages"
  too_many_roman  | "there can't be more than 3999 roman pages"
}

// The style of each page, from page 1 at index 0. It's arabic until it's set.
pub type Styles { pub readonly by_page: List<Style>, roman_pages: Size = 0 }
  // Both sides of a sheet have the same style.
  claim every i in 1..@by_page.size {
    if i % 2 == 1 { @by_page[i] == @by_page[i - 1] }
  }
  claim @roman_pages == @by_page.count(style => style == :roman) and @roman_pages <= 3999

pub fn Styles.new(pages: Size) -> Styles {
  claim result.by_page.size == pages and every style in result.by_page { style == :arabic }

  Styles { by_page: List.filled(pages, :arabic) }
}

spec fn Styles.allow(self, range: PageRange, style: Style) -> Bool {
  range.first % 2 == 1
    and (range.last % 2 == 0 or range.last == @by_page.size)
    and (every i in 0..@by_page.size {
      if range.has(i + 1) { @by_page[i] == :arabic }
    })
    and (style != :roman
      or @by_page.count(each => each == :roman) + range.last - range.first < 3999)
}

pub fn Styles.set(edit self, range: PageRange, style: Style) {
  require range.last <= @by_page.size, style != :arabic
  claim succeeds == (old self).allow(range, style)
  claim @by_page.size == (old @by_page).size
  claim every i in 0..@by_page.size {
    @by_page[i] == if succeeds and range.has(i + 1) { style } else { (old @by_page)[i] }
  }

  (from, to) = (range.first - 1, range.last)
  if from % 2 == 1 or (to % 2 == 1 and to < @by_page.size) { fail Refusal.splits_sheet }
  if @by_page[from..to].any(earlier => earlier != :arabic) { fail Refusal.overlaps }
  roman_pages = @roman_pages + if style is :roman { to - from } else { 0 }
  if roman_pages > max_roman { fail Refusal.too_many_roman }

  for index in from..to { @by_page[index] = style }
  @roman_pages = roman_pages
}

// `count` is how many pages have this style, up to and including this one.
pub data PageNumber { style: Style, count: Int }

pub type Numbering { pub readonly by_page: List<PageNumber> }
  // In each style the numbers run 1, 2, 3, and the odd ones are on odd pages, which are rectos.
  claim every i in 0..@by_page.size {
    @by_page[i].count == 1 + @by_page[..i].count(earlier => earlier.style == @by_page[i].style)
  }

  claim every i in 0..@by_page.size { @by_page[i].count % 2 == (i + 1) % 2 }

pub fn Numbering.new(styles: Styles) -> Numbering {
  claim result.by_page.map(number => number.style) == styles.by_page

  var by_page = List<PageNumber>(), counts = [0; 3]
  for at, style in styles.by_page {
    invariant every kind: Style {
      counts[Int(kind)] == by_page.count(number => number.style == kind)
    }

    invariant every kind: Style {
      (counts[Int(kind)] % 2 == 1) == (at % 2 == 1 and styles.by_page[at - 1] == kind)
    }

    counts[Int(style)] += 1
    by_page.push(PageNumber { style, count: counts[Int(style)] })
  }

  Numbering { by_page }
}

// The page's number as it's printed, if it has one.
pub fn Numbering.label(self, page: Int) -> Text? {
  number = @by_page[page - 1]
  match number.style {
    :arabic => "{number.count}"
    :roman => in_roman(number.count)
    :unnumbered => none
  }
}

const numerals = [
  (1000, "M"),
  (900, "CM"),
  (500, "D"),
  (400, "CD"),
  (100, "C"),
  (90, "XC"),
  (50, "L"),
  (40, "XL"),
  (10, "X"),
  (9, "IX"),
  (5, "V"),
  (4, "IV"),
  (1, "I"),
]

fn in_roman(number: Int) -> Text {
  require 1 <= number <= max_roman

  var text = "", rest = number
  for (value, letters) in numerals {
    text.add(letters.repeat(rest / value))
    rest %= value
  }

  text
}
