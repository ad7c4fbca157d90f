#!/bin/sh
# Runs the built program, $PROGRAM, on the longest books with ranges.
set -eu

start='pages 100000\nsize 2000 2000\nthickness 0.04\npause 50001 1\nnumber 1-3998 roman\n'

# Takes the words at the foot of the page, and their X if they aren't in the middle.
shapes() {
  echo "text #000000 100 ${2:-1000} 1900 $1"
  seq 100 8 1684 | sed 's/.*/line #555555 2 200 & 1800 &/'
}

{ printf "$start"; echo 'draw 1-100000'; shapes '#'; } > ranged.book
"$PROGRAM" flatplan ranged.book > flatplan
test "$(wc -l < flatplan)" -eq 100000
grep -qx 'page 3998, numbered MMMCMXCVIII: line 6' flatplan
grep -qx 'page 100000, numbered 96002: line 6' flatplan

# This frame is in a riffle, where the pages near 27660 are in the air.
{
  printf "$start"
  for page in $(seq 27600 27720); do echo "draw $page"; shapes $((page - 3998)); done
} > by-hand.book
"$PROGRAM" render ranged.book ranged --frame 10000
"$PROGRAM" render by-hand.book by-hand --frame 10000
cmp ranged/frame-10000.ppm by-hand/frame-10000.ppm

# The same frame with a facing range, whose rules are their own reflections.
{ printf "$start"; echo 'draw 1-100000 facing'; shapes '#' 1700; } > facing.book
{
  printf "$start"
  echo 'draw 1-100000 right'; shapes '#' 1700
  echo 'draw 1-100000 left'; shapes '#' 300
} > both-hands.book
"$PROGRAM" flatplan facing.book | cmp - flatplan
"$PROGRAM" render facing.book facing --frame 10000
"$PROGRAM" render both-hands.book both-hands --frame 10000
cmp facing/frame-10000.ppm both-hands/frame-10000.ppm

# Every page has lines of its own. Comparing each page with each line would take minutes.
{
  printf "$start"
  seq 1 100000 | sed 's/.*/draw &\ndraw &-&\ndraw spread &\nbare 1-50000/'
} > crowded.book
"$PROGRAM" flatplan crowded.book > flatplan
grep -qx 'page 1, numbered I: lines 6, 8' flatplan
grep -qx 'page 100000, numbered 96002: lines 400002, 400003, 400004' flatplan
