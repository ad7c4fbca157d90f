# Notes

## Open questions
- Does a page on its stack "lie flat" if it still rolls into the gutter, as in a sewn book? Here it
  does: flat means that nothing is in the air and nothing moves. The thicker the book, the more of
  the page rolls. In the middle of one that's 1.3 times as thick as its pages are wide, all of it
  does, and in a far thicker one the page can't be seen. Should such a book be refused? Here it
  isn't.
- Does a page "lie flat" on a stack that slopes? Here the thinner stack hangs from the raised edge of
  the spine, and doesn't reach the table in a thick book. With 1000 pages of the default paper, the
  open cover slopes by 34 degrees and ends 17 mm above it. Resting it there would make it steeper.
- Should the film close the book at the end? Here it ends with the last pause, and a last pause on a
  cover closes it.
- Does a cover "move", in rule 6, when it tilts with the spine as the stacks shift? Here only turning
  counts.
- Should rule 5 hold of the covers too? Here the hinged edge of a cover that slopes down can overlap
  the sheets' roots, within some millimeters of the hinge. It's plain to see in a miniature book.
- Should a film of over 99,999 frames give all its files longer names? Here only the later ones get
  more digits. That suits a player that's given `frame-%05d.ppm`, but `*` lists them out of order.
- Should a thin `rect` fade as a thin `line` does? Here it's at least a pixel wide, even with a width
  of 0, so fine ruling looks far too dark. Fading it would let paper show where two thin ones meet.
- Should `--fps 1` be refused? Here it isn't, though a riffled sheet can then turn between two
  frames.

## Rules that must always hold
1. Every sheet carries its own two consecutive pages.
2. No page reads mirrored, on either side of a sheet, at rest or in the air.
3. The sheets on the left, in the air and on the right add up to the book, and keep their order.
4. Each page that I asked for lies flat for its full pause, in the order that I asked.
5. Paper doesn't stretch, and never passes through another sheet or a stack.
6. A cover doesn't bend, and moves only while no other leaf does.

## Other rules
- An odd count of pages leaves a blank last side, which can't be drawn on or paused on.
- A pause is rounded up to whole frames, and lasts from 0.001 seconds to a day. Two in a row at the
  same opening add up.
- A book needs at least one pause. A setting, or a face's `draw`, may be given only once.
- Stiffness changes how far paper curls, and not how long a turn takes.
- A book curls less the thicker it is, and not at all once it's as thick as its pages are wide.
- A riffle releases its sheets over about two seconds, but on average at least 30 ms and at most
  170 ms apart. A quick one releases them unevenly.
- Covers are 2.5 mm thick, and stand out 3 mm beyond the pages. Their artwork is the size of a page.
- Shapes are cut off at the edge of the page. A rectangle or a polygon is drawn half a pixel larger,
  so that no paper shows between two that meet.
- Where a polygon overlaps itself it's left open, as in the middle of a five-pointed star.
- A sheet has no thickness in the air. Its stack loses that as it lifts, and gains it as it lands.
- A `render` that fails or is stopped leaves the frames that it saved, and the rest of any earlier
  film.
- After saving a whole film, `render` removes the folder's files that are named as later frames
  would be. It touches no other file and no folder, and with `--frame` it removes nothing.
- `render` refuses a book file that's in the output folder under a frame's name.
