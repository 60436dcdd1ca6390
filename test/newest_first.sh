#!/bin/sh
# Corrects and restores 50 separate pairs of rows whose files have their newest readings first.
set -eu
. "$(dirname "$0")/common.sh"

make_farm 100 1 5
for file in farm/*/2025-01.csv; do
  { echo time,wh; tail -n +2 "$file" | tac; } > reversed
  mv reversed "$file"
done

cp -a farm original
"$PROGRAM" farm correct --from 2025-01-10 $(paired 100)
"$PROGRAM" farm apply | grep -Fx 'Moved 547,200 readings.'

# Every command reads the month's record, so its size decides how long that takes.
[ "$(wc -c < farm/.uncross/2025-01.json)" -lt 100000 ]

"$PROGRAM" farm withdraw --all
"$PROGRAM" farm apply > /dev/null
expect_same original
