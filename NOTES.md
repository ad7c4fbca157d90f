# Notes

## Rules that must always hold
1. Every sheet carries its own two consecutive pages.
2. No page reads mirrored, on either side of a sheet, at rest or in the air.
3. The sheets on the left, in the air and on the right add up to the book, and keep their order.
4. Each page that I asked for lies flat for its full pause, in the order that I asked. Flat means
   that nothing is in the air and nothing moves. The page may still roll into the gutter, and its
   stack may slope.
5. Paper doesn't stretch, and no sheet passes through another sheet or a stack. A cover may overlap
   them at its hinge.
6. A cover doesn't bend, and turns only while no other leaf does. It may tilt as the stacks shift.
7. No film is planned or saved for a book that's thicker than its pages are wide.
8. Fine ruling, strips and dots have the tone of their ink, at rest or in the air, so a rule doesn't
   flash or vanish as its page turns. Black ones take away the share of the paper's light that they
   cover, within a quarter of that share. It makes no difference whether I draw them as lines or as
   rectangles, or how I divide them: rectangles that meet hide the paper, and retraced ink gets no
   darker.
9. In each style the page numbers run 1, 2, 3 with none skipped or repeated, and odd ones are on
   the right.
10. Every face looks as if I had written out by hand just what reaches it, as the flatplan says, at
    rest or in the air.
11. A spread's halves meet at the gutter, with nothing lost or doubled, however thick the paper, in
    a pause and while sheets turn. No cloth or bare paper shows between them, but for a hairline at
    a cover's hinge.
12. Everything in a `facing` drawing lies as far from the gutter on a left page as on a right one,
    at rest or in the air. A `text` does so by its middle, since its letters mustn't be mirrored.

## Other rules
Of the book file:
- A book needs at least one pause, and each lasts from 0.001 seconds to a day.
- An odd count of pages leaves a blank last side, which can't be drawn on or paused on.
- A setting, or a single face's `draw`, may be given only once. But `draw 4-4` is a range, so it may
  be repeated and `bare 4` keeps it off.
- A `bare` or `number` line among a drawing's shapes doesn't end that drawing.
- A `text` is checked even if it reaches no page, and a refused `#` is reported at that line.
- A book's thickness is checked after everything else in its file. A length that's halfway between
  two steps of 0.001 mm is rounded up.
- `render` refuses a book file that's in the output folder under a frame's name.

Of the drawings:
- Shapes are cut off at the edge of the page.
- Where a polygon overlaps itself it's left open, as in the middle of a five-pointed star.
- `facing` reflects its drawing on an even page even if that page's neighbor is bare or outside the
  range.

Of the book as it moves:
- Stiffness changes how far paper curls, and not how long a turn takes. A book also curls less the
  thicker it is, and not at all once it's as thick as its pages are wide.
- A riffle releases its sheets over about two seconds, but on average at least 30 ms and at most
  170 ms apart. A quick one releases them unevenly.
- A sheet has no thickness in the air. That passes from one stack to the other as the sheet turns.
- Covers are 2.5 mm thick, and stand out 3 mm beyond the pages. Their artwork is the size of a page.
- While a sheet leaves a cover or lands on one, the inner edge of that cover's artwork is drawn out
  across the spine to meet it.
