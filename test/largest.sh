#!/bin/sh
# Runs the built program, $PROGRAM, at the ends of its ranges.
set -eu

{
  printf 'pages 100000\nsize 2000 2000\nthickness 0.01\npause 50000 86400\npause back 1\n'
  seq 1 100000 | sed 's/.*/draw &\ntext #000000 200 1000 1000 &/'
} > huge.book
"$PROGRAM" plan huge.book --fps 240 > plan
grep -q 'riffle 25,000 sheets forward' plan
"$PROGRAM" render huge.book huge --frame 9000
test "$(wc -c < huge/frame-09000.ppm)" -eq $((15 + 800 * 600 * 3))

# These are exactly as thick as their pages are wide.
printf 'pages 100000\nsize 2000 10\nthickness 0.04\npause back 1\n' > thick.book
"$PROGRAM" render thick.book thick --frame 9000 --width 16 --height 8192
printf 'pages 2000\nsize 10 10\nthickness 0.01\npause back 1\n' > small.book
"$PROGRAM" render small.book small --frame 400 --width 16 --height 8192

printf 'pages 100000\nsize 10 10\nthickness 5\npause back 1\n' > unbound.book
status=0
"$PROGRAM" render unbound.book unbound 2> message || status=$?
test "$status" -eq 2
test ! -e unbound
grep -q '250000 mm thick.* 10 mm wide' message

printf 'pages 1\npause back 1\n' > thin.book
"$PROGRAM" render thin.book thin --frame 50 --width 8192 --height 8192
test "$(wc -c < thin/frame-00050.ppm)" -eq $((17 + 8192 * 8192 * 3))
