#!/bin/sh
# A long outline may take at most twice as long as its pieces in the built program, $PROGRAM.
set -eu

# Prints the points from 0 to $1. The formulas in $2 set x and y, from i or from the angle a.
points() {
  awk -v n="$1" "BEGIN {
    for (i = 0; i <= n; i++) { a = 6.283185307 * i / n; $2; printf \"%.3f %.3f\\n\", x, y }
  }"
}

# Joins the points into shapes of $1 steps each, which begin with the words in $2.
shapes() {
  awk -v steps="$1" -v start="$2" '
    NR > 1 && (NR - 2) % steps == 0 { printf "\n%s %s", start, last }
    NR > 1 { printf " %s", $0 }
    { last = $0 }'
}

# Prints the processor's seconds for frames at rest and in the air, which other scripts don't sway.
seconds() {
  { printf 'pages 4\npause 2 1\ndraw 1-4'; cat; } > timed.book
  for frame in 44 48 56 64; do "$PROGRAM" render timed.book film --frame "$frame" > out; done
  times > spent
  awk -F '[ms ]+' 'NR == 2 { print 60 * ($1 + $3) + $2 + $4 }' spent
}

# Takes a name, a whole shape's words, a piece's words and a piece's steps. The points are in a file.
status=0
compare() {
  whole=$(shapes 10000000 "$2" < points | seconds)
  pieces=$(shapes "$4" "$3" < points | seconds)
  echo "$1: $whole s whole, and $pieces s in pieces"
  awk "BEGIN { exit !($whole <= 2 * $pieces) }" || status=1
}

line='line #24483c 0.3'
polygon='polygon #24483c'

points 10000 'r = 45 + 20 * cos(41 * a); x = 74 + r * cos(10 * a); y = 105 + r * sin(10 * a)' > points
compare rosette "$line" "$line" 10
points 10000 'r = 45 + 20 * cos(41 * a); x = 74 + r * cos(a); y = 105 + r * sin(a)' > points
compare star "$polygon" "$polygon 74 105" 50

# Outlines that fill the page, have long edges, cross themselves at random or run far off the page.
points 20000 'x = 74 + 11 * a * cos(60 * a); y = 105 + 11 * a * sin(60 * a)' > points
compare spiral "$line" "$line" 10
points 1600 'x = int((i + 1) / 2) % 2 * 148; y = 5 + int(i / 2) / 4' > points
compare hatching 'line #000000 0.1' 'line #000000 0.1' 2
points 5000 'x = 74 + 60 * sin(7 * a) + 4 * rand(); y = 105 + 90 * sin(9 * a) + 4 * rand()' > points
compare scribble "$line" "$line" 10
points 4000 'r = 60 + i % 2 * 10; x = 74 + r * cos(a); y = 105 + r * sin(a)' > points
compare gear "$polygon" "$polygon 74 105" 20
points 2000 'r = 8 + i % 2 * 62; x = 74 + r * cos(a); y = 105 + r * sin(a)' > points
compare sunburst "$polygon" "$polygon 74 105" 10
points 10000 'r = 300 + 20 * cos(300 * a); x = 374 + r * cos(a); y = 105 + r * sin(a)' > points
compare coast "$polygon" "$polygon 374 105" 50

exit "$status"
