# Notes

## Open questions
- Does a page on its stack "lie flat" if it still rolls into the gutter, as in a sewn book? Here it
  does: flat means that nothing is in the air and nothing moves.
- Should the film close the book at the end? Here it ends with the last pause, and a last pause on a
  cover closes it.

## Rules that must always hold
1. Every sheet carries its own two consecutive pages.
2. No page reads mirrored, on either side of a sheet, at rest or in the air.
3. The sheets on the left, in the air and on the right add up to the book, and keep their order.
4. Each page that I asked for lies flat for its full pause, in the order that I asked.
5. Paper doesn't stretch, and never passes through another sheet or a stack.
6. A cover doesn't bend, and moves only while no other leaf does.
