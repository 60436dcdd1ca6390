# Helpers for the scripts in this folder.

# make_farm ROWS MONTHS MINUTES: writes farm/r1 and so on, with a reading every MINUTES minutes for
# 28 days of each month, from January 2025.
make_farm() {
  for row in $(seq "$1"); do mkdir -p "farm/r$row"; done
  awk -v rows="$1" -v months="$2" -v step="$3" 'BEGIN {
    for (row = 1; row <= rows; row++) for (month = 1; month <= months; month++) {
      file = sprintf("farm/r%d/2025-%02d.csv", row, month)
      print "time,wh" > file
      for (minute = 0; minute < 28 * 1440; minute += step)
        printf "2025-%02d-%02dT%02d:%02d:00Z,%d.%d\n", month, minute / 1440 + 1,
          minute % 1440 / 60, minute % 60, row, minute % 997 > file
      close(file)
    }
  }'
}

# shifted ROWS: prints the pairs of a correction that has every sensor on the next row.
shifted() {
  for row in $(seq "$1"); do echo "r$row=r$((row % $1 + 1))"; done
}

# access FOLDER: prints each monthly file's owner, group and permissions.
access() { (cd "$1" && stat -c '%n %u %g %a' */*.csv); }

# expect_same FOLDER: the farm's files are those in FOLDER, with the same owners and permissions,
# and with nothing left over beside them.
expect_same() {
  diff -r -q -x .uncross "$1" farm
  [ "$(access "$1")" = "$(access farm)" ]
}

# paired ROWS: prints the pairs of a correction that swaps r1 with r2, r3 with r4, and so on.
paired() {
  for row in $(seq 1 2 "$1"); do echo "r$row=r$((row + 1)) r$((row + 1))=r$row"; done
}

# make_strings ROWS DAYS: like make_farm for January, but each row has two strings of panels, and
# logs one's day of five-minute readings after the other's.
make_strings() {
  for row in $(seq "$1"); do mkdir -p "farm/r$row"; done
  awk -v rows="$1" -v days="$2" 'BEGIN {
    for (row = 1; row <= rows; row++) {
      file = sprintf("farm/r%d/2025-01.csv", row)
      print "time,wh,string" > file
      for (day = 1; day <= days; day++) for (string = 1; string <= 2; string++)
        for (minute = 0; minute < 1440; minute += 5)
          printf "2025-01-%02dT%02d:%02d:00Z,%d,%d\n", day, minute / 60, minute % 60, row,
            string > file
      close(file)
    }
  }'
}
