#!/bin/sh
# Corrects and restores a year of five-minute readings from 30 rows, which are all connected.
set -eu
. "$(dirname "$0")/common.sh"

make_farm 30 12 5
cp -a farm original
"$PROGRAM" farm correct --from 2025-01-01 $(shifted 30)
"$PROGRAM" farm apply > out
grep -Fx 'Moved 2,903,040 readings.' out
cmp original/r30/2025-12.csv farm/r1/2025-12.csv

"$PROGRAM" farm withdraw --all
"$PROGRAM" farm apply > out
expect_same original
