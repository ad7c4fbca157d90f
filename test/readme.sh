#!/bin/sh
# Runs README.md's example with the built program, $PROGRAM, and compares what it prints.
set -eu

top=$(dirname "$0")/..
mkdir tmp
cp "$PROGRAM" tmp/turning-pages
cp -R "$top/examples" examples

# A command begins with "$ ", and what it prints lasts until the next paragraph.
awk '/^    \$ / { on = 1 } /^[^ ]/ { on = 0 } on && NF { print substr($0, 5) }' "$top/README.md" > shown
grep -q '^\$ tmp/turning-pages flatplan' shown

sed -n 's/^\$ //p' shown | while read -r command; do
  echo "\$ $command"
  sh -c "$command"
done | grep . > printed
diff shown printed
