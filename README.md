# uncross

When a solar farm's panel rows have been reporting under each other's names, `uncross` moves their
readings to the right files. Technicians enter dated corrections, which may overlap. It works out
the true owner of every reading, moves only those that are in the wrong file, and prints each row's
corrected energy. It can be killed at any moment, and every correction can be taken back.

Build it with `stet build -o uncross`. It's for Linux, on a disk that has hard links.

## Example

    mkdir -p farm/A farm/B farm/C
    printf 'time,wh\n2026-04-10T12:00:00Z,100\n2026-04-20T12:00:00Z,101.5\n' > farm/A/2026-04.csv
    printf 'time,wh\n2026-04-10T12:00:00Z,200\n2026-04-20T12:00:00Z,202\n' > farm/B/2026-04.csv
    printf 'time,wh\n2026-04-10T12:00:00Z,300\n2026-04-20T12:00:00Z,303\n' > farm/C/2026-04.csv

    ./uncross farm correct --from 2026-04-15 A=B B=C C=A --note "inverter repair"
    ./uncross farm apply

`A=B` says that the readings logged under A really came from row B. `apply` prints:

    A/2026-04.csv -> B/2026-04.csv: 1 reading, 2026-04-20T12:00:00Z to 2026-04-20T12:00:00Z
    B/2026-04.csv -> C/2026-04.csv: 1 reading, 2026-04-20T12:00:00Z to 2026-04-20T12:00:00Z
    C/2026-04.csv -> A/2026-04.csv: 1 reading, 2026-04-20T12:00:00Z to 2026-04-20T12:00:00Z
    Moved 3 readings.
    row     logged Wh  corrected Wh    change
    A         201.500       403.000  +201.500
    B         402.000       301.500  -100.500
    C         603.000       502.000  -101.000
    (farm)   1206.500      1206.500     0.000

The other commands:

    ./uncross farm amend 1 --until 2026-06-01    # change a correction's dates, pairs or note
    ./uncross farm list                          # print the corrections
    ./uncross farm plan                          # print what apply would move
    ./uncross farm totals --month 2026-04        # print the totals, for all months by default
    ./uncross farm withdraw --all                # or give the corrections' numbers
    ./uncross farm apply                         # the files are the originals again

A correction runs from `--from` up to, but not including, `--until`. Each is a date, which means
midnight UTC, or a time such as `2026-04-15T09:30:00+02:00`. Where two corrections name the same
sensor, the later one wins. A correction, an amendment or a withdrawal that would give two sensors
the same row at once is refused. The exit code is 1 for a refusal or a problem, and 2 for a mistake
in the command line.

## The files

Each row has a folder, with a `YYYY-MM.csv` for each month. Its header is `time,wh`, and each line
has an RFC 3339 time and the watt-hours, to at most three places, without quotes. Further columns
move with their readings. Gaps, missing months, CR LF and lines that are out of order are all fine.

`FARM/.uncross/` records the corrections and whose readings each file holds. **Back it up and
restore it together with the readings.** Don't edit a corrected file: withdraw, apply, and then edit.

Loggers can go on adding to the files, and the next `apply` moves their new readings. A file that's
held open for writing, damaged, or edited since it was corrected is skipped, along with the files
connected to it. Run the program as the files' owner or as root. Otherwise the new files belong to
you, and Linux can't tell whether a logger has one open, so the current month then needs
`apply --assume-closed`, as it does on a network disk.

After a kill or a power cut, the next command finishes or discards the interrupted exchange, and
`apply` does the rest. Until then, another program may see that exchange half made.

## What's proved, and what's tested

Proved, for all inputs:
- Corrections that are accepted never give two sensors the same row, at any time. When they're
  refused for a clash, the clash is real. The function that changes the corrections saves only
  accepted ones.
- Sorting a group's readings among rows gives each one to its true row, loses and doubles none, and
  keeps the total for each interval. With no corrections, each goes to the row that logged it.
- Splitting a file into lines keeps every byte, and a new file is exactly its header, its readings'
  lines and its final line breaks.
- The logged and corrected totals add up to the same farm total.
- An exchange's `commit` installs no file until its journal has been renamed into place.

Checked on every exchange: the rewritten files hold as many readings as they did.

Only tested:
- Reading times and energies, where a correction starts and ends, tracing readings to their sensors,
  choosing the files to rewrite, and each row's totals. Generated histories are compared with a
  plain model, which also checks that only misplaced readings move and that withdrawing everything
  restores the files byte for byte.
- Recovery, with simulated kills, power cuts and failing disks, and with real kills.
- Two commands at once, and a logger that writes before each of an exchange's file operations.

One month of one connected group is held in memory. In a trial with 200 rows in a single group and a
reading every minute, moving 13.5 million readings took 24 s and 1.7 GB.
