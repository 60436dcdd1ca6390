#!/bin/sh
# Tries the built program, $PROGRAM, on a real disk. It runs in an empty folder.
set -eu
. "$(dirname "$0")/common.sh"

make_farm 4 2 60
chmod 640 farm/r1/2025-02.csv
# Only root can give files away. Anyone else checks the owners that the files already have.
if [ "$(id -u)" = 0 ]; then
  for row in 1 2 3; do chown "100$row:200$row" "farm/r$row/2025-02.csv"; done
fi
cp -a farm original
"$PROGRAM" farm correct --from 2025-02-10 $(shifted 3)

# A file that's held open is refused, and nothing is left behind.
exec 3>> farm/r2/2025-02.csv
if "$PROGRAM" farm apply 2> err 3>&-; then exit 1; fi
exec 3>&-
grep -F 'r2/2025-02.csv open for writing' err
expect_same original

# Files with nothing to move aren't rewritten, and the others keep their owners and permissions.
untouched() { stat -c '%i %y' farm/*/2025-01.csv farm/r4/2025-02.csv; }
before=$(untouched)
"$PROGRAM" farm apply | grep -Fx 'Moved 1,368 readings.'
[ "$(untouched)" = "$before" ]
[ "$(stat -c %a farm/r1/2025-02.csv)" = 640 ]
[ "$(access farm)" = "$(access original)" ]
[ "$(tail -n 1 farm/r2/2025-02.csv)" = "$(tail -n 1 original/r1/2025-02.csv)" ]

# A logger writes all the while, as the readings go back and forth.
(
  for n in $(seq 400); do
    echo "2025-02-28T23:59:00Z,$n" | tee -a original/r1/2025-02.csv >> farm/r1/2025-02.csv
    sleep 0.005
  done
) &
logger=$!
for round in $(seq 10); do
  if [ $((round % 2)) = 1 ]; then end='--until 2025-02-20'; else end=--no-end; fi
  "$PROGRAM" farm amend 1 $end > /dev/null
  # On a busy machine, the logger may be held up with its file open. No other failure is allowed.
  "$PROGRAM" farm apply > /dev/null 2> err || grep -F 'open for writing' err
done
wait "$logger"

"$PROGRAM" farm withdraw --all
"$PROGRAM" farm apply
expect_same original
