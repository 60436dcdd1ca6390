#!/bin/sh
# Bills, corrects and restores a year of five-minute readings from 30 rows with offline inverters.
set -eu
. "$(dirname "$0")/common.sh"

# Every row is blank on June 15, and r2's files are all empty. So is one for the next January.
make_farm 30 12 5
sed -i -e '/-15T0/s/,.*/,NaN/' -e '/-15T/s/,[0-9].*/,/' farm/*/2025-06.csv
truncate -s 0 farm/r2/*.csv farm/r1/2026-01.csv
chmod 640 farm/r2/*.csv
if [ "$(id -u)" = 0 ]; then chown 1002:2002 farm/r2/*.csv; fi
cp -a farm original

"$PROGRAM" farm correct --from 2025-01-01 $(shifted 30)
report() { "$PROGRAM" farm report --from 2025-01-01 --until 2026-01-01 --by day; }
report > before 2> err
grep -F 'Run apply to move 2,806,272 readings' err
grep -Fx '2025-06-15T00:00:00Z,2025-06-16T00:00:00Z,(farm),0,0.000,0.000,0.000' before
grep -F '2025-06-16T00:00:00Z,2025-06-17T00:00:00Z,r2,288,0.000,' before

"$PROGRAM" farm apply > out 2> err
grep -Fx 'Moved 2,806,272 readings.' out
report 2>> err | cmp - before
[ ! -s err ]
cmp original/r1/2025-06.csv farm/r2/2025-06.csv
[ "$(access farm)" = "$(access original)" ]

"$PROGRAM" farm withdraw --all
"$PROGRAM" farm apply > out
expect_same original
