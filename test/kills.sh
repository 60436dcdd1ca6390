#!/bin/sh
# Kills the built program while it has an exchange in its journal, and lets the next command recover.
set -eu
. "$(dirname "$0")/common.sh"

make_farm 20 2 60
cp -a farm original
"$PROGRAM" farm correct --from 2025-01-10 $(shifted 20)
cp -a farm finished
"$PROGRAM" finished apply > /dev/null
totals() { "$PROGRAM" farm totals | grep -v '^Run apply'; }
expected=$(totals)

for record in draft.json exchange.json; do
  for delay in 0 0.002 0.01 0.03; do
    "$PROGRAM" farm apply > /dev/null &
    apply=$!
    while [ ! -e "farm/.uncross/$record" ] && kill -0 "$apply" 2> /dev/null; do :; done
    sleep "$delay"
    kill -9 "$apply" 2> /dev/null || true
    wait "$apply" || [ $? = 137 ]

    # After recovery, each month's files are all old or all new.
    [ "$(totals)" = "$expected" ]
    for month in 01 02; do
      sum=$(cat farm/*/2025-$month.csv | cksum)
      [ "$sum" = "$(cat original/*/2025-$month.csv | cksum)" ] ||
        [ "$sum" = "$(cat finished/*/2025-$month.csv | cksum)" ]
    done

    "$PROGRAM" farm withdraw --all > /dev/null
    "$PROGRAM" farm apply > /dev/null
    expect_same original
    "$PROGRAM" farm correct --from 2025-01-10 $(shifted 20) > /dev/null
  done
done
