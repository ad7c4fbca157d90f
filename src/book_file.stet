// Reads a book file. README.md describes the format.
import shading { Rgb, srgb }
import vectors { vec2 }
import ./binding { Binding, Face, PageCount, PageRange, max_pages }
import ./book { Book, Millimeters, Stock }
import ./fields { Fields, Mistake, unexpected }
import ./film { Pause }
import ./layout { Drawing, Figure, Item, Layout, Placement, Target }
import ./numbering { Numbering, Style, Styles }
import ./wording { Wording }

// It has no line if it's about the file as a whole.
pub data BadBook { line: Int?, message: Text }

type Draft {
  pages: PageCount? = none,
  stock: Stock = Stock {},
  paper: Rgb = srgb(0xf7f1e3),
  cloth: Rgb = srgb(0x7d2a2a),
  drawings: List<Drawing> = [],
  bare: List<PageRange> = [],
  styles: Styles = Styles(0),
  pauses: List<Pause> = [],

  // The settings and faces that have been given, since each may be given only once.
  given: Set<Text> = Set(),
}

pub fn parse(text: Str) -> Book {
  var draft = Draft {}
  for index, line in text.trim_prefix("\u{feff}").lines() {
    var words = Fields(line)
    if words.peek() is none { continue }
    number = index + 1
    draft.read_line(number, edit words) catch e {
      fail BadBook { line: number, message: e.message }
    }
  }

  pages = draft.pages else fail BadBook { line: none, message: "there's no 'pages' line" }
  if draft.pauses.is_empty() {
    fail BadBook { line: none, message: "there's no 'pause' line" }
  }

  Draft { stock, paper, cloth, drawings, bare, styles, pauses, .. } = take draft
  binding = Binding { pages }
  laid_out = Layout(binding, drawings, bare, Numbering(styles))
  Book(binding, stock, paper, cloth, laid_out, pauses) catch e {
    sheets = "the sheets together are {in_words(e.thickness)} thick"
    fail BadBook {
      line: none,
      message: "{sheets}, but the pages are only {in_words(e.width)} wide",
    }
  }
}

fn in_words(length: Millimeters) -> Text { "{length.text().without_trailing_zeros()} mm" }

fn Draft.read_line(edit self, line: Int, edit words: Fields) {
  keyword = words.word("a keyword")
  match keyword {
    "pause" => @read_pause(edit words)
    "draw" => @read_draw(line, edit words)
    "bare" => @bare.push(@read_pages(edit words))
    "number" => @read_number(edit words)
    _ if ShapeName.from_name(keyword) is some(shape) => @read_shape(shape, edit words)
    _ if SettingName.from_name(keyword) is some(setting) => @read_setting(setting, edit words)
    else => fail unexpected(keyword, "a setting, a shape, 'draw' or 'pause'")
  }

  words.finish()
}

fn Draft.read_pause(edit self, edit words: Fields) {
  face = @read_face(edit words)
  @pauses.push(Pause { face, ms: words.pause_ms() })
}

fn Draft.read_draw(edit self, line: Int, edit words: Fields) {
  target = @read_target(edit words)
  if target is :face(face) { @give_once(face.label()) }
  @drawings.push(Drawing { line, target })
}

fn Draft.read_number(edit self, edit words: Fields) {
  range = words.page_range(@page_count())
  style = words.read("roman or none", word => style_named(word))
  @styles.set(range, style) catch refusal { fail Mistake { message: refusal.message } }
}

table style_named(word: Str) -> Style? {
  "roman" => :roman
  "none"  => :unnumbered
  else    => none
}

fn Draft.give_once(edit self, name: Str) {
  if @given.has(name) { fail Mistake { message: "{name} was already given" } }
  @given.add(name)
}

type SettingName = pages | size | thickness | stiffness | paper | cloth

fn Draft.read_setting(edit self, setting: SettingName, edit words: Fields) {
  @give_once("'{setting.name}'")
  match setting {
    :pages => {
      @pages = words.whole("a count", 1, max_pages)
      @styles = Styles(@page_count())
    }
    :size => {
      @stock.width = words.number("a width", 10.0, 2000.0)
      @stock.height = words.number("a height", 10.0, 2000.0)
    }
    :thickness => @stock.thickness = words.number("a thickness", 0.01, 5.0)
    :stiffness => @stock.stiffness = words.whole("a stiffness", 1, 10)
    :paper => @paper = words.color()
    :cloth => @cloth = words.color()
  }
}

fn Draft.page_count(self) -> PageCount {
  @pages else fail Mistake { message: "a 'pages' line has to come before this" }
}

fn Draft.read_target(self, edit words: Fields) -> Target {
  if words.peek() == "spread" {
    _ = words.word("spread")
    spread = Binding { pages: @page_count() }.spread_at(@read_face(edit words)) else fail Mistake {
      message: "a spread can't be on a closed book, or on the blank side after an odd last page",
    }

    return :spread(spread)
  }

  if not words.is_at_range() { return :face(@read_face(edit words)) }
  range = words.page_range(@page_count())
  if words.peek() is none { return :range(range, :alike) }
  :range(range, words.read("left, right or facing", word => placement_named(word)))
}

table placement_named(word: Str) -> Placement? {
  "left"   => :only(:left)
  "right"  => :only(:right)
  "facing" => :facing
  else     => none
}

// Reads a range, or a single page.
fn Draft.read_pages(self, edit words: Fields) -> PageRange {
  if words.is_at_range() { return words.page_range(@page_count()) }
  page = words.whole("a page", 1, @page_count())
  PageRange { first: page, last: page }
}

fn Draft.read_face(self, edit words: Fields) -> Face {
  pages = @page_count()
  wanted = "a page from 1 to {pages}, front, inside-front, inside-back or back"
  word = words.word(wanted)
  match word {
    "front" => :front
    "inside-front" => :inside_front
    "inside-back" => :inside_back
    "back" => :back
    else => {
      if word.to_int() is some(number) and 1 <= number <= pages { return :page(number) }
      fail unexpected(word, wanted)
    }
  }
}

type ShapeName = rect | disc | ring | polygon | line | text

// Adds a shape to the latest drawing.
fn Draft.read_shape(edit self, name: ShapeName, edit words: Fields) {
  if @drawings.is_empty() {
    fail Mistake { message: "a shape needs a 'draw' line above it" }
  }

  edit drawing = @drawings[@drawings.size - 1]
  color = words.color()
  figure = read_figure(name, drawing.target, edit words)
  drawing.items.push(Item { figure, color })
}

fn read_figure(name: ShapeName, target: Target, edit words: Fields) -> Figure {
  match name {
    :rect => :shape(:rect(words.point(), vec2(words.length("a width"), words.length("a height"))))
    :disc => :shape(:disc(words.point(), words.length("a radius")))
    :ring => {
      width = words.length("a pen width")
      :shape(:ring(words.point(), words.length("a radius"), width))
    }
    :polygon => :shape(:polygon(words.points(3)))
    :line => {
      width = words.length("a pen width")
      :shape(:line(words.points(2), width))
    }
    :text => {
      height = words.length("a letter height")
      middle = words.point()
      :text(Wording.read(words.rest(), target.is_on_pages()), middle, height)
    }
  }
}
