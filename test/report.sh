#!/bin/sh
# Reports the most periods allowed, on a year of five-minute readings from 30 rows.
set -eu
. "$(dirname "$0")/common.sh"

# The computer's zone isn't the farm's.
export TZ=Asia/Tokyo

make_farm 30 12 5
"$PROGRAM" farm zone America/Los_Angeles
"$PROGRAM" farm correct --from 2025-03-09 --until 2025-11-03 $(shifted 30)
report() { "$PROGRAM" farm report --from 2000-01-01 --until 2027-05-19 "$@"; }

report --by day > days 2> err
grep -F 'Run apply' err
[ "$(wc -l < days)" = 310001 ]

# The days of 23 and 25 hours have an hour's readings fewer and more.
grep -F '2025-03-09T00:00:00-08:00,2025-03-10T00:00:00-07:00,r1,276,' days
grep -F '2025-11-02T00:00:00-07:00,2025-11-03T00:00:00-08:00,r1,300,' days

"$PROGRAM" farm apply > /dev/null
report --by day 2> err | cmp - days
[ ! -s err ]

# Prints each row's sums over all periods, with the energies in thousandths.
add_up() {
  tr -d . | awk -F , 'NR > 1 { count[$3] += $4; logged[$3] += $5; corrected[$3] += $6 }
    END { for (row in count) printf "%s %d %.0f %.0f\n", row, count[row], logged[row], corrected[row] }' |
    sort
}

add_up < days > sums
grep -F '(farm) 2903040 ' sums
report --by month | add_up | cmp - sums
report | add_up | cmp - sums
