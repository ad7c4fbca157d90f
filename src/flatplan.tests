// These tests compare a laid-out book with a slow model, which writes out every face by hand.
import ./book { Book }
import ./book_file { BadBook }
import ./helpers { spread_over }
import ./motion { Move, Pose }
import ./render

type Pages = Int where 1 <= it <= 14
type Pick = Int where 0 <= it <= 17

// What follows a range.
table Suffix | word: Str {
  plain      | ""
  left       | "left"
  right      | "right"
  facing     | "facing"
}

type Wish =
  | single(Pick)
  | range(Pick, Pick, Suffix)
  | spread(Pick)
  | bare(Pick, Pick)
  | number(Pick, Pick, is_roman: Bool)

// The model counts faces in reading order, from -1 for the front cover, so a page is its own place.
data Draw {
  line: Int,
  places: List<Int>,
  is_range: Bool = false,
  is_spread: Bool = false,
  is_facing: Bool = false,
}

type Model {
  pages: Int,
  text: Text,
  draws: List<Draw> = [],
  bare: Set<Int> = Set(),
  is_roman: Map<Int, Bool> = Map(),  // An arabic page isn't here.
}

fn Model.new(pages: Int, wishes: [Wish]) -> Model {
  var model = Model { pages, text: "pages {pages}\npause 1 1\n" }
  for wish in wishes.first_items(16) { model.add(wish) }
  model
}

fn Model.back(self) -> Int { @pages + @pages % 2 + 2 }

fn Model.name(self, place: Int) -> Text {
  if place <= 0 { return ["front", "inside-front"][place + 1] }
  if place >= @back() - 1 { return ["back", "inside-back"][@back() - place] }
  "{place}"
}

fn Model.is_blank_side(self, place: Int) -> Bool { @pages < place < @back() - 1 }

fn Model.place(self, pick: Int) -> Int { pick % (@back() + 2) - 1 }

fn Model.span(self, a: Int, b: Int) -> (Text, List<Int>) {
  (first, last) = (min(a % @pages, b % @pages) + 1, max(a % @pages, b % @pages) + 1)
  ("{first}-{last}", List.filled_by(last - first + 1, i => first + i))
}

// Adds a line to the file, or else checks that it would be refused.
fn Model.try_line(edit self, line: Str, is_allowed: Bool) -> Bool {
  if is_allowed {
    @text.add("{line}\n")
  } else {
    expected = @text.lines().size + 1
    expect book_file.parse(@text + line) fails BadBook { line: expected, .. }
  }

  is_allowed
}

fn Model.add(edit self, wish: Wish) {
  line = @text.lines().size + 1
  match wish {
    :single(pick) => {
      place = @place(pick)
      is_new = @draws.all(draw => draw.is_range or draw.is_spread or draw.places != [place])
      if @try_line("draw {@name(place)}", is_new and not @is_blank_side(place)) {
        @add_draw(Draw { line, places: [place] })
      }
    }
    :range(a, b, suffix) => {
      (span, pages) = @span(a, b)
      @text.add("draw {span} {suffix.word}\n")
      places = pages.filter(page => suffix != if page % 2 == 0 { :right } else { :left })
      @add_draw(Draw { line, places, is_range: true, is_facing: suffix is :facing })
    }
    :spread(pick) => {
      place = @place(pick)
      left = place - place.floor_mod(2)
      if @try_line("draw spread {@name(place)}", 0 <= left <= @pages) {
        @add_draw(Draw { line, places: [left, left + 1], is_spread: true })
      }
    }
    :bare(a, b) => {
      (span, pages) = @span(a, b)
      @text.add("bare {if pages is [page] { "{page}" } else { span }}\n")
      @bare.extend(pages)
    }
    :number(a, b, is_roman) => {
      (span, pages) = @span(2 * a, 2 * b + if b < 16 { 1 } else { 0 })
      last = pages[pages.size - 1]
      is_whole = pages[0] % 2 == 1 and (last % 2 == 0 or last == @pages)
      is_free = not pages.any(page => @is_roman.has(page))
      if @try_line(
        "number {span} {if is_roman { "roman" } else { "none" }}",
        is_whole and is_free,
      ) {
        for page in pages { @is_roman[page] = is_roman }
      }
    }
  }
}

fn Model.add_draw(edit self, take draw: Draw) {
  can_be_numbered = not draw.is_spread and draw.places.all(place => 1 <= place <= @pages)
  @text.add(draw.shapes(x => x, if can_be_numbered { "#" } else { none }))
  @draws.push(draw)
}

// Each drawing has its own color, and overlaps the others. A spread's disc crosses the gutter.
fn Draw.shapes(self, to_x: fn(Int) -> Int, number: Text?) -> Text {
  color = "#{(@line * 0x3d6f95 % 0x1000000).hex(6)}"
  x = (if @is_spread { 140 } else { 70 }) + @line % 16
  shapes = """
    disc {color} {to_x(x)} {60 + @line} 55
    rect {color} {min(to_x(x + 40), to_x(x + 65))} 10 25 30

    """
  label = number else return shapes
  "{shapes}text {color} 30 {to_x(60)} {150 + @line} -{label}\n"
}

fn Model.reaching(self, place: Int) -> List<Draw> {
  @draws.filter(draw => draw.places.has(place) and not (draw.is_range and @bare.has(place)))
}

fn Model.number(self, place: Int) -> Text? {
  style = @is_roman.get(place)
  if place < 1 or place > @pages or style == false { return none }
  count = List.filled_by(place, i => i + 1).count(page => @is_roman.get(page) == style)
  if style is none { return "{count}" }
  "{"I II III IV V VI VII VIII IX X XI XII XIII XIV".words().list()[count - 1]}"
}

fn Model.by_hand(self) -> Text {
  var text = "pages {@pages}\npause 1 1\n"
  for place in -1..=@back() {
    if @is_blank_side(place) { continue }
    text.add("draw {@name(place)}\n")
    for draw in @reaching(place) {
      left = if draw.is_spread and place % 2 == 1 { 148 } else { 0 }
      is_from_right = draw.is_facing and place % 2 == 0
      number = if draw.is_spread { none } else { @number(place) }
      text.add(draw.shapes(x => if is_from_right { 148 - x } else { x - left }, number))
    }
  }

  text
}

test "the flatplan is the model's, and so are the refusals" (pages: Pages, wishes: List<Wish>) {
  model = Model(pages, wishes)
  book = book_file.parse(model.text)
  for page in 1..=pages {
    lines = model.reaching(page).map(draw => "{draw.line}")
    heading = ["blank", "line ", "lines "][min(lines.size, 2)]
    number = model.number(page).map(label => "numbered {label}") else "unnumbered"
    expect row(book.layout, page) == "page {page}, {number}: {heading}{lines.join(", ")}\n"
  }
}

fn look_alike(a: Book, b: Book, pose: Pose) -> Bool {
  render.ppm(a, pose, 80, 60) == render.ppm(b, pose, 80, 60)
}

test "every face looks as if it were written out by hand, at rest or in the air" (
  pages: Pages,
  wishes: List<Wish>,
  from: u8,
  distance: u8,
  time: u16,
) {
  model = Model(pages, wishes)
  (book, by_hand) = (book_file.parse(model.text), book_file.parse(model.by_hand()))
  binding = book.binding
  for leaf in 0..binding.leaves() {
    for face in [binding.face(leaf, :recto), binding.face(leaf, :verso)] {
      expect book.layout.marks(face, 148.0) == by_hand.layout.marks(face, 148.0)
    }
  }

  openings = binding.leaves() + 1
  start = Int(from) % openings
  move = Move.toward(binding, start, (start + 1 + Int(distance) % (openings - 1)) % openings)
  expect look_alike(book, by_hand, Pose.flat(binding, start))
  expect look_alike(book, by_hand, move.pose(spread_over(move.duration_ms(), time)))
}

test "a chapter opening and a spread look as if they were written out by hand" {
  (opening, laid_out, written_out) = each(
    (
      3,
      """
        number 1-4 roman
        draw 1-40
          rect #2f7f9e 15 15 118 20
          text #000000 10 74 195 #
        draw 5
          text #000000 16 74 80 One
          text #000000 10 74 195 - # -
        bare 5
        """,
      """
        draw 4
          rect #2f7f9e 15 15 118 20
          text #000000 10 74 195 IV
        draw 5
          text #000000 16 74 80 One
          text #000000 10 74 195 - 1 -
        """,
    ),
    (
      11,
      """
        draw 1-40
          rect #b5dfea 0 40 148 130
        draw spread 21
          disc #f2b63c 148 105 60
          text #1f4463 24 148 117 Across
        draw 21
          rect #c03020 20 130 30 30
        """,
      """
        draw 20
          rect #b5dfea 0 40 148 130
          disc #f2b63c 148 105 60
          text #1f4463 24 148 117 Across
        draw 21
          rect #b5dfea 0 40 148 130
          disc #f2b63c 0 105 60
          text #1f4463 24 0 117 Across
          rect #c03020 20 130 30 30
        """,
    ),
  )
  start = "pages 40\npause 1 1\n"
  (book, by_hand) = (book_file.parse(start + laid_out), book_file.parse(start + written_out))
  expect look_alike(book, by_hand, Pose.flat(book.binding, opening))
}
