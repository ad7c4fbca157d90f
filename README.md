# Turning the Pages

Turning the Pages gives a bookbinder a moving preview of a book that hasn't been printed. You write
a file that describes the paper, the drawings on the pages and the pages to pause on. The program
makes a film of that book being opened, leafed through and riffled, and saves each frame as a PPM
picture. The sheets curl and cast soft shadows, the covers stay stiff, and the spine rolls over as
one stack grows and the other shrinks.

## Making a film
Build the program, from the top of this project:

    stet build -o tmp/turning-pages

A book is a text file. This one has ten pages, and pauses on two of them and on its back cover.

    $ cat examples/hello.book
    pages 10          // This has to come before any line that names a face.
    number 1-2 roman
    pause 1 1.5       // Lie open at page 1 for a second and a half.
    pause 9 1
    pause back 1

    draw 1
      disc #f2b63c 74 80 30
      text #1f4463 10 74 150 Hello
    draw 3-9 facing
      text #333333 6 130 198 #
    draw spread 8
      disc #2f7f9e 148 105 60

`flatplan` lists each page with the number that it carries, and the lines of the file whose `draw`
reaches it.

    $ tmp/turning-pages flatplan examples/hello.book
    page 1, numbered I: line 7
    page 2, numbered II: blank
    page 3, numbered 1: line 10
    page 4, numbered 2: line 10
    page 5, numbered 3: line 10
    page 6, numbered 4: line 10
    page 7, numbered 5: line 10
    page 8, numbered 6: lines 10, 12
    page 9, numbered 7: lines 10, 12
    page 10, numbered 8: blank

`plan` lists the film's moves and pauses, with their frames. The film begins with the book closed,
and visits the pauses in order, forward or back. Up to three sheets are turned one at a time, and
more are riffled. It ends with the last pause, so it closes the book only if that's on `front` or
`back`.

    $ tmp/turning-pages plan examples/hello.book
    1-36        open the front cover
    37-72       pause on page 1
    73-100      riffle 4 sheets forward
    101-124     pause on page 9
    125-151     turn 1 sheet forward
    152-187     close the back cover
    188-211     pause on the back cover
    211 frames, 8.79 s at 24 a second

`render` saves the frames in a folder. With `--frame` it saves just one.

    $ tmp/turning-pages render examples/hello.book tmp/film --width 320 --height 240
    saved 211 frames
    $ tmp/turning-pages render examples/hello.book tmp/still --frame 90
    saved 1 frame

A film has 24 frames a second, of 800 by 600 pixels, unless you give `--fps`, `--width` or
`--height`. The rate may be from 1 to 240. A frame of the usual size takes 1.4 MB. The files are
named frame-00001.ppm and so on, and take a sixth digit past 99999. A `*` lists those out of order,
so give your player or video encoder the pattern `frame-%05d.ppm`.

A whole film replaces any earlier one in its folder. Once it's saved, `render` removes the files
that are named as later frames would be, and touches no other file and no folder. With `--frame` it
removes nothing. The exit code is 2 for a bad book or option, and 3 if the output can't be written.

There are two longer books to try. examples/voyage.book draws every face by hand, and
examples/novel.book lays out 416 pages with ranges, spreads and page numbers.

## The book file
Each line gives a setting, a pause, the start of a drawing or one of its shapes. A comment begins
with `//`. A face is a page, or one side of a cover.

| Line | Meaning |
|-|-|
| `pages N` | 1 to 100000. Page 1 is on the right, and pages that aren't drawn are blank |
| `size WIDTH HEIGHT` | of a page, 10 to 2000, and 148 210 by default |
| `thickness T` | of a sheet, 0.01 to 5, and 0.2 by default |
| `stiffness S` | from 1 for tissue to 10 for card, and 4 by default |
| `paper COLOR`, `cloth COLOR` | of the pages, and of the covers |
| `pause FACE SECONDS` | a FACE is a page number, `front`, `inside-front`, `inside-back` or `back` |
| `draw FACE` | the shapes that follow go on this face, with later ones on top |
| `draw A-B` | they go on each page from A to B. Add `right` for just the odd ones, or `left` for the even |
| `draw A-B facing` | they go on the odd pages as written, and on the even ones reflected about the gutter |
| `draw spread FACE` | they go across the two faces that lie open in a pause on FACE |
| `bare PAGE`, `bare A-B` | keeps every range's shapes off these pages |
| `number A-B roman`, `number A-B none` | how these pages are numbered. All others are arabic |
| `rect COLOR X Y WIDTH HEIGHT` | |
| `disc COLOR X Y RADIUS` | |
| `ring COLOR PEN X Y RADIUS` | PEN is the width of the stroke |
| `line COLOR PEN X Y X Y …` | |
| `polygon COLOR X Y X Y X Y …` | |
| `text COLOR HEIGHT X Y WORDS` | in capitals, digits and `.,-'!?`, centered on X with its baseline at Y |

Lengths are in millimeters, from the top left corner of the page as it's read. A color is `#rrggbb`.

Ranges and spreads may overlap anything, and whatever reaches a face is painted in the file's order.
In a spread, X runs from the left face's left edge, with the gutter at one page's width. A spread
may take in the inside of a cover, but not the blank side after an odd last page.

Lay out a `facing` drawing for a right-hand page. What's X from the left edge there is X from the
right edge on a left-hand page, so on 148 mm pages `rect #2f7f9e 138 20 10 30` is a tab at the outer
edge of both. A `text` is centered on the reflected X, and still reads from left to right. Only a
range takes `facing`, and never with `left` or `right`.

A page is always named by its place in the book, whatever number it carries. Roman and arabic each
count their own pages from 1, drawn or not. A `number` line takes a range, even for one last page.
It has to start on an odd page and end on an even page or the last. It can't overlap another, or
bring the roman pages above 3999.

Each `#` in a `text` becomes the page's number before it's centered, and on an unnumbered page that
whole `text` is left out. A cover or a spread can't have one.

Detail that's finer than a pixel has the tone of the ink that it would print. No paper shows between
shapes that meet, ink that's drawn twice is no darker, and a shape with no area draws nothing. Each
pixel is measured at 256 points, so a lone rule of about a hundredth of a pixel is slightly grainy.

A book is refused if its sheets together are thicker than its pages are wide, to the nearest
0.001 mm. The covers don't count, and an odd last page takes a whole sheet. So the default paper
allows 1480 pages.

## Limits
- `facing` moves each `text` and shape separately, so a phrase in parts, or a hand-drawn accent,
  needs `left` and `right`.
- Several spaces in a `text` count as one.
- A thick book's gutter can hide part of any page.
- A `render` that fails or is stopped leaves the frames that it saved, and the rest of any earlier
  film. A stopped one may leave a hidden partial file too.
- `render` won't follow a link in the output folder to a book file that's outside that folder. If
  cur.book is a link to ../store/a.book, then `render cur.book .` says that access is denied, and
  exits with 2. Give the book's real path, or choose another folder.

## What's proved
What's proved holds for every input, and `stet prove` checks it. The proofs cover where each leaf is
in each frame, which drawings go on each face, and the order in which frames are saved. A leaf is a
sheet or a cover.

Three jobs around the proved code are only tested: reading the book file and the options and passing
them on, painting the pictures, and wording what's printed. So it isn't proved that a frame shows
the right artwork, or shows it the right way round.

**The film** keeps these rules, for every book, list of pauses and frame rate.
- Every sheet has its own two consecutive pages, and no page is on two faces.
- The leaves on the left, in the air and on the right add up to the book. Those in the air are the
  ones between the stacks, and none overtakes another. A cover is only ever in the air alone, and
  only a riffle has more than one leaf in the air.
- Each pause gets its own run of frames, in the order asked, that lasts as long as asked, rounded up
  to whole frames. In all of those frames nothing is in the air, and the page is on top of a stack.
  The gutter may still hide some of it.
- The film starts closed. Each move starts where and when the last move or pause ended, and heads
  for the next pause without passing it. Up to three sheets are turned singly, and more are riffled.
- Every frame belongs to one move or one pause. In a move, the leaves are where they should be at
  that frame's time.
- Within a move, no leaf goes the wrong way or jumps. At two frames a second or more, no leaf gets
  from one stack to the other without a frame in the air. At one, a riffled sheet can.

**The limit on thickness** is exact. No film is planned or saved for a book that's over it, and no
other book is refused as too thick.

**The layout** of the pages keeps these rules, once the file has been read.
- In each style the numbers run 1, 2, 3 with none skipped or repeated, and the odd ones are on the
  right. Looking up a page's number, spelling it and putting it in a `text` is only tested.
- A `number` range within the book is refused just when it overlaps an earlier one, brings the roman
  pages above 3999 or splits a sheet. Otherwise it sets its own pages and no others.
- Each face gets just the drawings that reach it, once each and in the order given. Ranges are kept
  off bare pages.
- Just the even pages of a `facing` range are chosen to be reflected, and reflecting a `text`
  changes only its X. It's only tested that those pages then get reflected, by the book's page
  width, and that the other shapes land in the right place.
- A spread takes the two faces that lie open in a pause on its face. It's refused just on the
  outside of a cover, or beside the blank side after an odd last page. It isn't proved that its
  halves meet.

**The frames** are all saved before anything is removed.
- `render` saves every frame in order, each with its own picture, unless a failure stops it. With
  `--frame` it saves just that one.
- It removes nothing until the whole film is saved, and then only files that are named as later
  frames. How a frame's file is named is only tested, as is sparing the book file.

## What's only tested
The rest is tried on examples and on generated inputs, by `stet test --scripts`. The generated books
have up to 100,000 pages, from 10 to 2000 mm each way, and are as thick as is allowed.

**The right artwork is on each face, and reads the right way round.**
- In generated books, each sheet is drawn as itself, and no part of it is mirrored.
- In the pixels of examples, the right artwork is on each side at rest, in a single turn, in a
  riffle and on a moving cover. Words read from left to right.
- Generated layouts of up to 14 pages are compared with a model that writes out every face by hand.
  They have the same flatplan, shapes and page numbers, and the same pixels at rest and in the air.
- Every roman number is spelled properly.

**Spreads and facing pages line up at the gutter.**
- In generated books, all the sheets in sight meet along one line, between the paper on the left and
  that on the right.
- The halves of a generated spread join into the picture that one page of twice the width would
  have. In the pixels of examples, a spread runs through the gutter in order.
- In the pixels of generated books of up to 40 pages, on any paper, no cloth or bare paper shows
  between the halves at rest, in a turn, in a riffle or beside a cover.
- A generated `facing` shape has the same ink at each distance from the gutter, on a left page and
  on a right one. In the pixels of examples, a `facing` mark is as far from the gutter on both sides
  of a sheet, and its words read from left to right, at rest and in a single turn.

**Fine detail looks as it would print.**
- In generated drawings, a pixel is the mean of the last ink on each of its points, as a model finds
  by trying every shape.
- On a leaf at any angle, generated ruling and dots of eight kinds have the share of a solid's ink
  that they cover, within a quarter.
- A generated rectangle looks the same when it's cut up, and a line when it's split or retraced.
  On a cover, rectangles of any size look like their polygons. In an example, a band of them has no
  seams.
- A fine rectangle has the ink of a line, but for the line's round ends. One with no width has none.
- In examples, rules from 0.03 to 10 mm wide keep their weight all through a turn.
- In examples, a long `line` or `polygon` loses no detail, and takes at most twice as long as its
  pieces.

**The book moves as a real one does.**
- In generated books, paper doesn't stretch, jump, or pass through another sheet or a stack. Covers
  don't bend.
- Each drawn stack holds the paper of its sheets, from its cover up to its top sheet.
- Examples check how paper curls, the pace of a riffle, the shading and the shadows.

**The command does as it's told, and harms no other file.**
- Examples check how the book file and the options are read and handed over, the text of `plan` and
  `flatplan`, the messages, the exit codes and the names of the frames.
- In generated folders, all of an earlier film's later frames are removed, and folders are left
  alone.
- In examples, `render` never replaces or removes its own book file.

## What's checked at run time
The program checks the indexes and arithmetic that aren't proved safe, and that a book pauses only
on pages that it has. The limits in package.stet keep it to the book file and the folder that you
name.

## Finding your way in src/
- main.stet is the command. book_file.stet reads a book, with fields.stet and wording.stet.
- binding.stet, layout.stet and numbering.stet say what's on each face.
- film.stet and motion.stet say where each leaf is in each frame.
- spine.stet, curl.stet and casing.stet give the book its shape, and model.stet makes triangles.
- render.stet paints those, art.stet finds the ink in a pixel, and reel.stet saves the frames.

A module's tests are beside it. Those of finished pictures are in placement.tests, gutter.tests,
fine_ink.tests and light.tests. NOTES.md has the rules that any change has to keep.
