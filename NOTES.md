# Notes

## Open questions
None.

## Rules that must always hold
1. Every sheet carries its own two consecutive pages.
2. No page reads mirrored, on either side of a sheet, at rest or in the air.
3. The sheets on the left, in the air and on the right add up to the book, and keep their order.
4. Each page that I asked for lies flat for its full pause, in the order that I asked.
5. Paper doesn't stretch, and no sheet passes through another sheet or a stack. A cover may overlap
   them at its hinge.
6. A cover doesn't bend, and turns only while no other leaf does. It may tilt as the stacks shift.
7. No film is planned or saved for a book that's thicker than its pages are wide.
8. A fine rule is as light whether it's drawn as a line or as a rectangle.
9. In each style the page numbers run 1, 2, 3 with none skipped or repeated, and odd ones are on
   the right.
10. Every face looks as if I had written out by hand just what reaches it, as the flatplan says, at
    rest or in the air.
11. A spread's halves meet at the gutter, with nothing lost or doubled, however thick the paper, in a
    pause and while sheets turn. No cloth or bare paper shows between them, but for a hairline at a
    cover's hinge.
12. Everything in a `facing` drawing lies as far from the gutter on a left page as on a right one,
    at rest or in the air. A `text` does so by its middle, and its letters are never mirrored.
13. Fine ruling, strips and dots have the tone of their ink, however I divide them into shapes. Black
    ones take away the share of the paper's light that they cover, within a quarter of that share,
    at rest or in the air. Rectangles that meet hide the paper, and retraced ink gets no darker.
14. A fine rule doesn't flash or vanish as its page turns.

## Other rules
- A page lies flat when nothing is in the air and nothing moves, even if it rolls into the gutter or
  its stack slopes.
- An odd count of pages leaves a blank last side, which can't be drawn on or paused on.
- A pause is rounded up to whole frames, and lasts from 0.001 seconds to a day. Two in a row at the
  same opening add up.
- A book needs at least one pause. A setting, or a single face's `draw`, may be given only once.
- `draw 4-4` is a range, so it may be repeated and `bare 4` keeps it off. Only a range takes `left`,
  `right` or `facing`, and only one of them.
- `facing` reflects its own drawing on every even page that it reaches, by the book's page width,
  even if that page's neighbor is bare or outside the range.
- `number` takes only a range, even for one last page, and only `roman` or `none`.
- A `bare` or `number` line among a drawing's shapes doesn't end that drawing.
- While a sheet leaves a cover or lands on one, the inner edge of that cover's artwork is drawn out
  across the spine to meet it.
- A refused `#` is reported at the line of its `text`. A `text` is checked even if it reaches no
  page.
- Stiffness changes how far paper curls, and not how long a turn takes.
- A book's thickness is checked after everything else in its file. A length that's halfway between
  two steps of 0.001 mm is rounded up.
- A book curls less the thicker it is, and not at all once it's as thick as its pages are wide.
- `--fps 1` is allowed, though a riffled sheet can then turn between two frames.
- A riffle releases its sheets over about two seconds, but on average at least 30 ms and at most
  170 ms apart. A quick one releases them unevenly.
- Covers are 2.5 mm thick, and stand out 3 mm beyond the pages. Their artwork is the size of a page.
- Shapes are cut off at the edge of the page.
- Where a polygon overlaps itself it's left open, as in the middle of a five-pointed star.
- A sheet has no thickness in the air. That passes from one stack to the other as the sheet turns.
- A `render` that fails leaves the frames that it saved, and the rest of any earlier film.
- After saving a whole film, `render` removes the folder's files that are named as later frames
  would be. It touches no other file and no folder, and with `--frame` it removes nothing.
- `render` refuses a book file that's in the output folder under a frame's name.
