# Turning the Pages

Animates a book of drawn pages being opened, leafed through and riffled, and saves the film as
shaded PPM frames. Each sheet curls around a moving cone and casts a soft shadow, the covers stay
stiff, and the spine rolls over as one stack grows and the other shrinks.

    stet build -o tmp/turning-pages
    tmp/turning-pages plan examples/voyage.book
    tmp/turning-pages flatplan examples/novel.book
    tmp/turning-pages render examples/voyage.book tmp/film
    tmp/turning-pages render examples/voyage.book tmp/still --frame 195 --width 1600 --height 1200

`plan` lists the moves and pauses with their frames. `render` saves frame-00001.ppm and so on, at
800 by 600 and 24 a second unless you give `--width`, `--height` or `--fps`. A frame of that size
takes 1.4 MB, so the voyage's 462 take 665 MB. Names take a sixth digit past 99999, where `*` lists
them out of order, so give a player `frame-%05d.ppm`.

A whole film replaces any earlier one in its folder. Once it's saved, `render` removes the files
that are named as later frames would be, and touches no other file and no folder. With `--frame` it
removes nothing. The exit code is 2 for a bad book or option, and 3 if the output can't be written.

`flatplan` lists each page with its number, and the lines of the file whose `draw` reaches it:

    page 4, numbered IV: blank
    page 13, numbered 1: lines 8, 21
    page 201, unnumbered: line 30

examples/voyage.book draws every face by hand. examples/novel.book lays out 416 pages with ranges,
spreads and page numbers.

## A book file

    pages 12          // This has to come before any line that names a face.
    stiffness 3
    pause 1 1.5       // Lie open at page 1 for a second and a half.
    pause 11 2
    pause back 1

    draw 1
      disc #f2b63c 74 80 30
      text #1f4463 10 74 150 Hello

The film begins with the book closed, and visits the pauses in order, forward or back. It ends with
the last pause, so it closes the book only if that's on `front` or `back`. Up to three sheets are
turned one at a time, and more are riffled.

| Line | Meaning |
|-|-|
| `pages N` | 1 to 100000. Page 1 is on the right, and pages that aren't drawn are blank |
| `size WIDTH HEIGHT` | of a page, 10 to 2000, and 148 210 by default |
| `thickness T` | of a sheet, 0.01 to 5, and 0.2 by default |
| `stiffness S` | from 1 for tissue to 10 for card, and 4 by default |
| `paper COLOR`, `cloth COLOR` | of the pages, and of the covers |
| `pause FACE SECONDS` | a FACE is a page number, `front`, `inside-front`, `inside-back` or `back` |
| `draw FACE` | the shapes that follow go on this face, with later ones on top |
| `draw A-B` | they go on each page from A to B. Add `right` for just the odd ones, or `left` for the even |
| `draw A-B facing` | they go on the odd pages as written, and on the even ones reflected about the gutter |
| `draw spread FACE` | they go across the two faces that lie open in a pause on FACE |
| `bare PAGE`, `bare A-B` | keeps every range's shapes off these pages |
| `number A-B roman`, `number A-B none` | how these pages are numbered. All others are arabic |
| `rect COLOR X Y WIDTH HEIGHT` | |
| `disc COLOR X Y RADIUS` | |
| `ring COLOR PEN X Y RADIUS` | PEN is the width of the stroke |
| `line COLOR PEN X Y X Y …` | |
| `polygon COLOR X Y X Y X Y …` | |
| `text COLOR HEIGHT X Y WORDS` | in capitals, digits and `.,-'!?`, centered on X with its baseline at Y |

Lengths are in millimeters, from the top left corner of the page as it's read. A color is `#rrggbb`.

Ranges and spreads may overlap anything, and whatever reaches a face is painted in the file's order.
In a spread, X runs from the left face's left edge, with the gutter at one page's width. A spread
may take in the inside of a cover, but not the blank side after an odd last page.

Lay out a `facing` drawing for a right-hand page. What's X from the left edge there is X from the
right edge on a left-hand page, so on 148 mm pages `rect #2f7f9e 138 20 10 30` is a tab at the outer
edge of both. A `text` is centered on the reflected X, and still reads from left to right. Only a
range takes `facing`, and never with `left` or `right`.

A page is always named by its place in the book, whatever number it carries. Roman and arabic each
count their own pages from 1, drawn or not. A `number` line takes a range, even for one last page.
It has to start on an odd page and end on an even page or the last. It can't overlap another, or
bring the roman pages above 3999.

Each `#` in a `text` becomes the page's number before it's centered, and on an unnumbered page that
whole `text` is left out. A cover or a spread can't have one.

Detail that's finer than a pixel has the tone of the ink that it would print. No paper shows between
shapes that meet, ink that's drawn twice is no darker, and a shape with no area draws nothing. Each
pixel is measured at 256 points, so a lone rule of about a hundredth of a pixel is slightly grainy.

A book is refused if its sheets together are thicker than its pages are wide, to the nearest
0.001 mm. The covers don't count, and an odd last page takes a whole sheet. So the default paper
allows 1480 pages.

## Limits
- `facing` moves each `text` and shape separately, so a phrase in parts, or a hand-drawn accent,
  needs `left` and `right`.
- Several spaces in a `text` count as one.
- A thick book's gutter can hide part of any page.
- A `render` that fails or is stopped leaves the frames that it saved, and the rest of any earlier
  film. A stopped one may leave a hidden partial file too.
- A book is refused if a link in the output folder leads out to it.

## What's proved
The proofs cover where each leaf is in each frame, which drawings go on each face, and the order in
which frames are saved. A leaf is a sheet or a cover. Three jobs around them are only tested:
- Reading the book file and the options, and passing them to the proved code.
- Painting the pictures. So it isn't proved that a frame shows the right artwork, or shows it the
  right way round.
- Reporting: the text of `plan` and `flatplan`, the messages and the exit code.

Of the film, for every book, list of pauses and frame rate:
- Every sheet has its own two consecutive pages, and no page is on two faces.
- The leaves on the left, in the air and on the right add up to the book. Those in the air are the
  ones between the stacks, and none overtakes another. A cover is only ever in the air alone, and
  only a riffle has more than one leaf in the air.
- Each pause gets its own run of frames, in the order asked, that lasts as long as asked, rounded up
  to whole frames. In all of those frames nothing is in the air, and the page is on top of a stack.
  The gutter may still hide some of it.
- The film starts closed. Each move starts where and when the last move or pause ended, and heads
  for the next pause without passing it. Up to three sheets are turned singly, and more are riffled.
- Every frame belongs to one move or one pause. In a move, the leaves are where they should be at
  that frame's time.
- Within a move, no leaf goes the wrong way or jumps. At two frames a second or more, no leaf gets
  from one stack to the other without a frame in the air. At one, a riffled sheet can.

Of the limit on thickness:
- No film is planned or saved for a book that's over it, and no other book is refused as too thick.

Of laying out the pages:
- In each style the numbers run 1, 2, 3 with none skipped or repeated, and the odd ones are on the
  right. Looking up a page's number, spelling it and putting it in a `text` is only tested.
- A `number` range within the book is refused just when it overlaps an earlier one, brings the roman
  pages above 3999 or splits a sheet. Otherwise it sets its own pages and no others.
- Each face gets just the drawings that reach it, once each and in the order given. Ranges are kept
  off bare pages.
- Just the even pages of a `facing` range are chosen to be reflected, and reflecting a `text`
  changes only its X. It's only tested that those pages then get reflected, by the book's page
  width, and that the other shapes land in the right place.
- A spread takes the two faces that lie open in a pause on its face. It's refused just on the
  outside of a cover, or beside the blank side after an odd last page. It isn't proved that its
  halves meet.

Of saving:
- `render` saves every frame in order, each with its own picture, unless a failure stops it. With
  `--frame` it saves just that one.
- It removes nothing until the whole film is saved, and then only files that are named as later
  frames. How a frame's file is named is only tested, as is sparing the book file.

## What's only tested
On generated books of up to 100,000 pages, from 10 to 2000 mm each way, and as thick as is allowed:
- Each sheet is drawn as itself, and no facet is mirrored.
- All the sheets in sight meet along one line, between the paper on the left and that on the right.
- Each drawn stack holds the paper of its sheets, from its cover up to its top sheet.
- Paper doesn't stretch, jump, or pass through another sheet or a stack. Covers don't bend.

On generated shapes, in the finished pixels of a leaf at any angle:
- Ruling and dots of eight kinds have the share of a solid's ink that they cover, within a quarter.
- A rectangle looks the same when it's cut up, and a line when it's split or retraced.
- A fine rectangle has the ink of a line, but for the line's round ends. One with no width has none.
- On a cover, rectangles of three pixels or more look like their polygons.

On generated drawings, against a model that tries every shape at each of a pixel's points:
- The pixel is the mean of the last ink on each point.

On generated layouts of up to 14 pages, against a model that writes out every face by hand:
- The flatplan is the model's, and every face has the same shapes and page number. The finished
  pixels are the same too, at rest and in the air.

On generated spreads:
- The two halves join into the picture that one page of twice the width would have.
- In the finished pixels of books of up to 40 pages, on any paper, no cloth or bare paper shows
  between them: at rest, in a turn, in a riffle or beside a cover.

On generated `facing` shapes, on pages from 10 to 2000 mm wide:
- The ink is the same at each distance from the gutter, on a left page and on a right one.

On generated folders:
- All of an earlier film's later frames are removed, and folders are left alone.

On examples:
- In the finished pixels, the right artwork is on each side and is never mirrored: at rest, in a
  single turn, in a riffle and on a moving cover. Words read from left to right.
- A fine rule keeps its weight all through a turn, and a band of rectangles has no seams.
- A spread runs through the gutter in order, in the finished pixels.
- In the finished pixels, a `facing` mark is as far from the gutter on both sides of a sheet, and
  its words read from left to right, at rest and in a single turn.
- A long `line` or `polygon` loses no detail, and takes at most twice as long as its pieces.
- Every roman number is spelled properly.
- How paper curls, the pace of a riffle, the shading and the shadows.
- Reading the book file, reading and handing over the options, the text of `plan`, and the names of
  the files.
- `render` never replaces or removes its own book file.

## What's checked at run time
Indexes and arithmetic that aren't proved safe, and that a book pauses only on pages that it has.
The limits in package.stet keep the program to the book file and the folder that you name.
