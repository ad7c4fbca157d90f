#!/bin/sh
# Runs the built program, $PROGRAM, on the example book.
set -eu

book=$(dirname "$0")/../examples/voyage.book

"$PROGRAM" plan "$book" > plan
grep -qx '462 frames, 19.25 s at 24 a second' plan

"$PROGRAM" render "$book" film --width 160 --height 120 > out
grep -qx 'saved 462 frames' out
test "$(ls film | wc -l)" -eq 462
test "$(cat film/* | wc -c)" -eq $((462 * (15 + 160 * 120 * 3)))

frame() { printf 'film/frame-%05d.ppm' "$1"; }

# Every frame of a pause is the same picture, and no two pauses here look alike.
grep pause plan | tr - ' ' > pauses
while read -r first last _; do
  for number in $(seq "$first" "$last"); do cmp "$(frame "$first")" "$(frame "$number")"; done
  cksum < "$(frame "$first")" >> sums
done < pauses
test "$(sort -u sums | wc -l)" -eq 7

# A book that comes through a pipe has no path to compare with the folder's.
cat "$book" | "$PROGRAM" render /dev/stdin piped --width 160 --height 120 --frame 195
cmp piped/frame-00195.ppm "$(frame 195)"

novel=$(dirname "$0")/../examples/novel.book
"$PROGRAM" flatplan "$novel" > flatplan
test "$(wc -l < flatplan)" -eq 416
grep -q '^page 12, numbered XII: lines ' flatplan
grep -q '^page 204, unnumbered: line ' flatplan
grep -q '^page 209, numbered 189: line ' flatplan
"$PROGRAM" render "$novel" novel --fps 4 --width 160 --height 120
