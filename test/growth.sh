#!/bin/sh
# Whatever order the lines are in, twice the rows take about twice the reading and writing.
set -eu
. "$(dirname "$0")/common.sh"

# Linux adds what a child reads and writes to its parent's counts.
bytes_so_far() { awk '/^[rw]char/ { sum += $2 } END { printf "%.0f\n", sum }' "/proc/$$/io"; }

# measure COMMAND...: prints how many bytes it reads and writes. It may skip groups.
measure() {
  start=$(bytes_so_far)
  "$PROGRAM" farm "$@" > out 2> err || grep -q 'groups of files were skipped' err
  echo "$1 $(($(bytes_so_far) - start))"
}

# work ROWS ORDER: measures each command in a month's life. ORDER is a command that reorders lines.
work() {
  rm -rf farm
  make_strings "$1" 1
  for file in farm/*/*.csv; do
    { head -n 1 "$file"; tail -n +2 "$file" | $2; } > reordered
    mv reordered "$file"
  done

  # At first, every other group has a half-written line.
  for row in $(seq 1 4 "$1"); do printf 2025-01-02T00:00:00Z, >> "farm/r$row/2025-01.csv"; done
  "$PROGRAM" farm correct --from 2025-01-01 $(paired "$1") > out
  measure apply
  for row in $(seq 1 4 "$1"); do echo 1 >> "farm/r$row/2025-01.csv"; done
  for command in apply plan totals; do measure $command; done
  "$PROGRAM" farm withdraw --all > out
  measure apply
  [ ! -e farm/.uncross/2025-01.json ]
}

for order in cat sort tac shuf; do
  work 20 $order > few
  work 40 $order > many
  paste few many | awk -v order=$order '
    { print order, $0; if (!(0 < $2 && $4 < 2.2 * $2)) failed = 1 }
    END { exit failed }'
done
