#!/bin/sh
# Runs each example in README.md, and checks that it prints what's shown below it.
set -eu

top="$(dirname "$0")/.."
cp -R "$top/example" .
mkdir out
ln -s "$PROGRAM" out/punchcheck

# The examples are the indented lines, and the blank lines between them. A command begins with $.
awk '
  /^    / { if (is_inside) printf "%s", blanks; print substr($0, 5); is_inside = 1; blanks = ""; next }
  /^$/ { blanks = blanks "\n"; next }
  { is_inside = 0 }
' "$top/README.md" > shown
[ -s shown ]

sed -n 's/^\$ //p' shown | while read -r command; do
  echo "\$ $command"
  sh -c "$command" 2>&1
done > printed
diff shown printed
