#!/bin/sh
# Runs the example in README.md, and requires each command to print just what's shown there.
set -eu

sed -n '/^## Correcting a farm/,/^## The commands/s/^    //p' "$(dirname "$0")/../README.md" > shown
grep -q '^\$ ./uncross farm apply' shown
ln -s "$PROGRAM" uncross

sed -n 's/^\$ //p' shown | while IFS= read -r command; do
  printf '$ %s\n' "$command"
  sh -c "$command" 2>&1 || echo "exited with $?"
done > printed
diff shown printed
