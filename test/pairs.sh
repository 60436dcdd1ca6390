#!/bin/sh
# Corrects and restores a month of 200 rows in pairs, each of whose days is logged in two runs.
set -eu
. "$(dirname "$0")/common.sh"

make_strings 200 28
cp -a farm original
"$PROGRAM" farm correct --from 2025-01-01 $(paired 200)

# Each command takes seconds. This limits their CPU time, which a busy machine changes little.
ulimit -t 45
"$PROGRAM" farm apply > out
grep -Fx 'Moved 3,225,600 readings.' out
"$PROGRAM" farm plan | grep -Fx 'Would move 0 readings.'

"$PROGRAM" farm withdraw --all
"$PROGRAM" farm apply > out
expect_same original
