#!/bin/sh
# Has the system refuse to set an owner or permissions, with errors that the fake disk doesn't give.
set -eu
. "$(dirname "$0")/common.sh"

if [ "$(id -u)" != 0 ] || ! strace -o /dev/null true 2> /dev/null; then
  echo "this needs root, and strace to make calls fail" > "$SKIP_FILE"
  exit 0
fi

# failing CALL ERROR: runs apply while every such call fails.
failing() { strace -f -o /dev/null -e "inject=$1,$1at:error=$2" "$PROGRAM" farm apply > out 2> err; }

make_farm 2 1 60
chown 100:200 farm/*/*.csv
chmod 664 farm/*/*.csv
cp -a farm original
"$PROGRAM" farm correct --from 2025-01-15 r1=r2 r2=r1

for fault in "fchown EDQUOT" "fchown EIO" "fchmod EIO"; do
  failing $fault && exit 1
  [ $? = 1 ]
  grep -F r1/2025-01.csv err
  expect_same original
done

"$PROGRAM" farm apply | grep -Fx 'Moved 672 readings.'
[ "$(access farm)" = "$(access original)" ]

# Where it just isn't permitted, the new files belong to whoever runs the program.
"$PROGRAM" farm withdraw --all
failing fchown EPERM
[ "$(stat -c %u farm/r1/2025-01.csv)" = 0 ]
cmp original/r1/2025-01.csv farm/r1/2025-01.csv
