# Reviews

## 2027-01-09, of d4d3134

### Bugs
**1. A spread's halves don't meet: the cover's cloth shows between them.**

    pages 12
    thickness 2
    pause 6 1
    draw spread 6
      rect #0000ff 0 0 296 210

Run `render b.book out --frame 117`.
- Right answer: blue across the gutter, however it's shaded. Rule 11 in NOTES.md says that the
  halves meet there. A thick book may hide some of a spread, but nothing lets it part the halves.
- What it did: a dark red stripe runs down the whole gutter, about as wide as a sheet is thick, and
  cuts through any disc or word there. In row 400, columns 398 to 401 (from 0) have no blue of the
  spread, and column 400 is (124, 41, 40). With `cloth #00ff00` the stripe is green.
- It's 2 pixels wide at `thickness 1`, and 10 at `thickness 5`. On the default paper it's a
  hairline: columns 399 and 400 are (74, 21, 131) and (74, 21, 155), though the spread has no red.

**2. One long `line` makes a film take minutes.** This is the lesser bug, as the pictures are right.

    pages 40
    pause 1 1
    pause 7 1
    pause 21 1
    pause back 1
    draw 1-40 facing
      line #24483c 0.3 X Y X Y …

The line is an engraved rosette of 10,001 points. For a = 2πi / 10000 and r = 45 + 20 cos 41a, they
are X = 74 + r cos 10a and Y = 105 + r sin 10a. Run `render b.book out`.
- Right answer: about 17 s, which is what the same points take as 1,000 lines of 11 points each.
- What it did: the 342 frames took 111 s on four cores. With `draw 1-8` in a shorter book, one frame
  took 0.57 s against 0.07 s, and at 2,000 points 0.15 s against 0.06 s.

### For the owner to decide
- **`facing` can garble words that are made of several parts.** This bears on the open question in
  NOTES.md. `text #000000 12 60 60 Page` and `text #b8402a 12 100 60 #` read "PAGE 3" on the right,
  but "2 PAGE" on the left. An accent has to be drawn by hand, so `text #000000 16 74 120 Cafe` and
  `line #000000 2 97 100 102 95` read "CAFÉ" on the right, but on the left the accent is reversed and
  stands over the C. There's no warning.
- **A thick book's gutter hides part of ordinary pages too,** and not only of spreads. With
  `pages 1480` and `pause 200 1`, the inner 30 mm of page 200 are out of sight for the whole pause.
- **A stopped `render` leaves two films joined, with nothing to show it.** Stopping the novel in the
  voyage's folder left 462 well-named frames: 270 of the novel, and then 192 of the voyage.
- **A book that's reached by a link inside the output folder is refused.** If `cur.book` links to
  `../store/a.book`, then `render cur.book .` exits with 2, "access is denied" and advice about
  package.stet. `plan cur.book` and `render cur.book film` work. Nothing is lost.

### Tried, with nothing else found
- The 22 given cases, and 25 odd lines: misplaced `facing`, bad ranges, `nan`, accents and CR LF.
- 4,000 frames of 500 random books, at the ends of the ranges of pages, page size, thickness and
  `--fps`, with huge, tiny and empty shapes. None failed.
- By eye, turns and riffles both ways: facing pages, every glyph, an odd last page, and the thickest,
  widest, tallest and smallest kinds of book. No page was mirrored or out of order.
- Fine `rect` rules against `line` rules all through a turn, on facing pages. Their ink is the same.
- Frames that are links or pipes, a linked folder, names that aren't UTF-8, a piped book, a book
  named like a frame, a full standard output and two renders at once. No other file was harmed.
- Planning 100,000 pauses, and a frame each of 100,000 facing pages, of dense text and of 31,000
  discs. Each took 0.2 s or less.

## 2027-01-09, of b1f8809
The code is the same as in the review above, so its two bugs are still open. This one looked
elsewhere. Each picture below is from `render b.book out --frame 64`, and each mean is over columns
540 to 589 and rows 350 to 399, which lie on page 3. Blank paper's red is 246 there.

### Bugs
**1. A page that's filled with thin black strips comes out mid gray, with dark bands.**

    pages 4
    pause 2 1
    draw 2
      rect #000000 0 0 148 210
    draw 3
      rect #000000 0 0 148 0.5
      rect #000000 0 0.5 148 0.5
      …

There are 420 strips, one every 0.5 mm. Strips are the natural way to draw a gradient.
- Right answer: page 3 is black, or nearly so, like page 2, since ink covers all of it. README.md
  promises no seams only from three pixels up. But the ticket in 246658a allows just "a little"
  paper between thinner ones, and this is another color.
- What it did: page 2 is (0, 0, 0), and page 3's mean is (113, 108, 100). Bands that aren't in the
  drawing cross the whole page, with red from 76 to 131. There's no warning.
- Thinner strips are paler still. The same book is black at `--width 3200 --height 2400`.

**2. Close ruling loses half its ink when it's drawn as one `line`.**

    pages 4
    pause 2 1
    draw 3
      line #000000 0.1 0 50 148 50 148 50.25 0 50.25 0 50.5 148 50.5 …

The line runs to and fro, as a plotter's hatching does, in 400 rules that are 0.25 mm apart.
- Right answer: a mean red of about 202, by rule 8 in NOTES.md. That's what the same rules give as
  400 of `rect`, and also as 400 of `line`.
- What it did: 225, so it darkens the paper half as much. At 3200 by 2400 all three give 191.
- So cutting a long line into short ones, as in bug 2 of the review above, can change its picture.

### For the owner to decide
- **Small dots are drawn far too heavy.** `disc #000000 X Y 0.1` every 0.5 mm each way is a 13% tint.
  It comes out as 34%, with a strong moiré: a mean red of 203, where rules with the same ink give
  232. A 9% tint of 0.05 mm dots comes out as 41%. The ticket in 246658a left discs as they were,
  but README.md warns only of thin polygons.
- **A long `polygon` is slow too,** like the long `line` above. One of 10,000 corners on each of four
  pages made 111 frames take 57 s, against 13 s as 200 wedges. A spread that's a mosaic of 249,000
  half-millimeter squares takes 3.5 s a frame.
- **Several spaces in a `text` become one,** which no page mentions. So the spaced title
  `T H E   E N D` is drawn as `T H E E N D`.
- **Stopping `render` can leave a hidden part of a frame,** such as
  `.frame-00146.ppm.d521cf5b3cb7247f.saving~`. Two of nine interrupts did, of 2 and 3 MB, and a later
  whole film didn't remove them. No frame was cut short.

### Tried, with nothing else found
- 150 random layouts of 1,023 to 9,000 pages, with ranges, spreads and numbering that end near pages
  1024 and 2048. Every flatplan matched a separate model, and a paused frame of each matched the
  same faces written out by hand, byte for byte.
- 3,126 frames in wide, tall and ordinary pictures: the book never touched the picture's edge.
- 1,200 frames at `--fps 240`, just as a sheet lifts or lands, in books of up to 100,000 pages. The
  page beneath never showed through.
- By eye, the covers, shadows and curl of board, miniature, oblong and one-page books.
- Frames of 8192 by 8192 (12 s and 407 MB), 16 by 8192 and 8192 by 16. A film of 100,800 frames, and
  then a short one in its folder. Flatplans of 50,000 `number` lines and of 100,000 `draw` lines.
- Options in any order, and files named like options or commands. Numbers with commas, signs,
  underscores and exponents. Books with Latin-1, NUL, a no-break space or only CR to end their lines.
- Frames that are hard links to each other or to a backup, and paths with `..` after a link.
