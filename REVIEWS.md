# Reviews

## 2027-01-09, of d4d3134

### Bugs
**1. A spread's halves don't meet: the cover's cloth shows between them.**

    pages 12
    thickness 2
    pause 6 1
    draw spread 6
      rect #0000ff 0 0 296 210

Run `render b.book out --frame 117`.
- Right answer: blue across the gutter, however it's shaded. Rule 11 in NOTES.md says that the
  halves meet there. A thick book may hide some of a spread, but nothing lets it part the halves.
- What it did: a dark red stripe runs down the whole gutter, about as wide as a sheet is thick, and
  cuts through any disc or word there. In row 400, columns 398 to 401 (from 0) have no blue of the
  spread, and column 400 is (124, 41, 40). With `cloth #00ff00` the stripe is green.
- It's 2 pixels wide at `thickness 1`, and 10 at `thickness 5`. On the default paper it's a
  hairline: columns 399 and 400 are (74, 21, 131) and (74, 21, 155), though the spread has no red.

**2. One long `line` makes a film take minutes.** This is the lesser bug, as the pictures are right.

    pages 40
    pause 1 1
    pause 7 1
    pause 21 1
    pause back 1
    draw 1-40 facing
      line #24483c 0.3 X Y X Y …

The line is an engraved rosette of 10,001 points. For a = 2πi / 10000 and r = 45 + 20 cos 41a, they
are X = 74 + r cos 10a and Y = 105 + r sin 10a. Run `render b.book out`.
- Right answer: about 17 s, which is what the same points take as 1,000 lines of 11 points each.
- What it did: the 342 frames took 111 s on four cores. With `draw 1-8` in a shorter book, one frame
  took 0.57 s against 0.07 s, and at 2,000 points 0.15 s against 0.06 s.

### For the owner to decide
- **`facing` can garble words that are made of several parts.** This bears on the open question in
  NOTES.md. `text #000000 12 60 60 Page` and `text #b8402a 12 100 60 #` read "PAGE 3" on the right,
  but "2 PAGE" on the left. An accent has to be drawn by hand, so `text #000000 16 74 120 Cafe` and
  `line #000000 2 97 100 102 95` read "CAFÉ" on the right, but on the left the accent is reversed and
  stands over the C. There's no warning.
- **A thick book's gutter hides part of ordinary pages too,** and not only of spreads. With
  `pages 1480` and `pause 200 1`, the inner 30 mm of page 200 are out of sight for the whole pause.
- **A stopped `render` leaves two films joined, with nothing to show it.** Stopping the novel in the
  voyage's folder left 462 well-named frames: 270 of the novel, and then 192 of the voyage.
- **A book that's reached by a link inside the output folder is refused.** If `cur.book` links to
  `../store/a.book`, then `render cur.book .` exits with 2, "access is denied" and advice about
  package.stet. `plan cur.book` and `render cur.book film` work. Nothing is lost.

### Tried, with nothing else found
- The 22 given cases, and 25 odd lines: misplaced `facing`, bad ranges, `nan`, accents and CR LF.
- 4,000 frames of 500 random books, at the ends of the ranges of pages, page size, thickness and
  `--fps`, with huge, tiny and empty shapes. None failed.
- By eye, turns and riffles both ways: facing pages, every glyph, an odd last page, and the thickest,
  widest, tallest and smallest kinds of book. No page was mirrored or out of order.
- Fine `rect` rules against `line` rules all through a turn, on facing pages. Their ink is the same.
- Frames that are links or pipes, a linked folder, names that aren't UTF-8, a piped book, a book
  named like a frame, a full standard output and two renders at once. No other file was harmed.
- Planning 100,000 pauses, and a frame each of 100,000 facing pages, of dense text and of 31,000
  discs. Each took 0.2 s or less.
