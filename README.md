# uncross

After a repair, a solar farm's panel rows can end up reporting under each other's names. `uncross`
moves their readings to the right files. Technicians enter dated corrections, which may overlap. The
program works out the true owner of every reading, moves only those that are in the wrong file, and
reports each row's corrected energy. It can be killed at any moment, and every correction can be
taken back.

Build it with `stet build -o uncross`. It runs on Linux, and needs a disk that has hard links. Read
[Limits](#limits) before you use it on a real farm.

## Correcting a farm

A farm is a folder that has a folder for each row, with a CSV file for each month. This one has
three rows, with two readings each:

    $ mkdir -p farm/A farm/B farm/C
    $ printf 'time,wh\n2026-04-10T12:00:00Z,100\n2026-04-20T12:00:00Z,101.5\n' > farm/A/2026-04.csv
    $ printf 'time,wh\n2026-04-10T12:00:00Z,200\n2026-04-20T12:00:00Z,202\n' > farm/B/2026-04.csv
    $ printf 'time,wh\n2026-04-10T12:00:00Z,300\n2026-04-20T12:00:00Z,303\n' > farm/C/2026-04.csv

**Set the farm's zone** first, since it decides when each date begins.

    $ ./uncross farm zone America/Los_Angeles
    The farm's zone is America/Los_Angeles.

**Enter a correction.** `A=B` says that the readings logged under A really came from row B.

    $ ./uncross farm correct --from 2026-04-15 A=B B=C C=A --note "inverter repair"
    Entered correction 1. Run apply to move the readings.

**Apply it.** This is the step that moves readings.

    $ ./uncross farm apply
    A/2026-04.csv -> B/2026-04.csv: 1 reading, 2026-04-20T05:00:00-07:00 to 2026-04-20T05:00:00-07:00
    B/2026-04.csv -> C/2026-04.csv: 1 reading, 2026-04-20T05:00:00-07:00 to 2026-04-20T05:00:00-07:00
    C/2026-04.csv -> A/2026-04.csv: 1 reading, 2026-04-20T05:00:00-07:00 to 2026-04-20T05:00:00-07:00
    Moved 3 readings.
    row     logged Wh  corrected Wh    change
    A         201.500       403.000  +201.500
    B         402.000       301.500  -100.500
    C         603.000       502.000  -101.000
    (farm)   1206.500      1206.500     0.000

**Report** each row's energy between two dates, as CSV.

    $ ./uncross farm report --from 2026-04-15 --until 2026-05-01
    from,until,row,readings,logged_wh,corrected_wh,change_wh
    2026-04-15T00:00:00-07:00,2026-05-01T00:00:00-07:00,A,1,101.500,303.000,201.500
    2026-04-15T00:00:00-07:00,2026-05-01T00:00:00-07:00,B,1,202.000,101.500,-100.500
    2026-04-15T00:00:00-07:00,2026-05-01T00:00:00-07:00,C,1,303.000,202.000,-101.000
    2026-04-15T00:00:00-07:00,2026-05-01T00:00:00-07:00,(farm),3,606.500,606.500,0.000

**Withdraw** the correction and apply again, and every file is its original.

    $ ./uncross farm withdraw --all
    Withdrew 1 correction. Run apply to move the readings.
    $ ./uncross farm apply
    A/2026-04.csv -> C/2026-04.csv: 1 reading, 2026-04-20T05:00:00-07:00 to 2026-04-20T05:00:00-07:00
    B/2026-04.csv -> A/2026-04.csv: 1 reading, 2026-04-20T05:00:00-07:00 to 2026-04-20T05:00:00-07:00
    C/2026-04.csv -> B/2026-04.csv: 1 reading, 2026-04-20T05:00:00-07:00 to 2026-04-20T05:00:00-07:00
    Moved 3 readings.
    row     logged Wh  corrected Wh  change
    A         201.500       201.500   0.000
    B         402.000       402.000   0.000
    C         603.000       603.000   0.000
    (farm)   1206.500      1206.500   0.000

## The commands

Each command follows `uncross FARM`. The exit code is 1 for a refusal or a problem, and 2 for a
mistake in the command line. Runs on the same farm wait for each other.

| Command | What it does |
|-|-|
| `zone [NAME]` | Sets the farm's zone by its IANA name, or prints it. It's UTC until it's set. |
| `correct --from WHEN [--until WHEN] SENSOR=ROW...` | Enters a correction, with a `--note` if you like. |
| `amend NUMBER` | Changes a correction's `--from`, `--until`, pairs or `--note`. `--no-end` removes its end. |
| `withdraw NUMBER...` | Takes those corrections back. `withdraw --all` takes back every one. |
| `list` | Prints the corrections. |
| `plan` | Prints what `apply` would move. |
| `apply [--assume-closed]` | Moves the readings, and prints the totals. |
| `totals [--month YYYY-MM]` | Prints each row's energy, as logged and as corrected, for one month or all. |
| `report --from WHEN --until WHEN` | Prints each row's readings and energy between two times, as CSV. |

### Corrections

A *sensor* is whatever logs under a row's name. A correction says which row each of its sensors was
really on, from `--from` up to, but not including, `--until`. Where two corrections name the same
sensor, the later one wins. A correction, an amendment or a withdrawal that would give two sensors
the same row at once is refused.

Entering, amending and withdrawing change only the corrections, and the readings move at the next
`apply`. Totals and reports follow the corrections even before that, and say if readings have yet to
move.

### Dates and times

In any `--from` or `--until`, a date means that day's first moment in the farm's zone, and
`2026-04-15T09:30` or `2026-04-15T09:30:00` means that time on the farm's clock. A time that the
clocks skip or show twice is refused. Give it with its seconds and an offset, as in
`2026-11-01T01:30:00-08:00`. Every time that's printed has the farm's offset at that moment.

Corrections keep their moments when the zone changes. Readings always need their own offsets, and
stay in the month they were logged in. The zone is kept with the corrections, and outlasts
`withdraw --all`. The computer's own zone never matters.

### Reports

A report covers the readings from `--from` up to, but not including, `--until`. `--by day` or
`--by month` cuts it where each local day or month starts, into at most 10,000 periods. Without
`--by` there's one period. Each period has a line for every row, and then one for `(farm)`.

`readings` is how many readings the row truly owns, leaving out blank ones, so that an outage shows.
A reading of `0` counts. A report counts a reading by its time, whichever month's file holds it,
while `totals --month` counts that month's files. A report's reminder to run `apply` goes to
standard error.

A file may hold times up to a day outside its month in UTC, so a report that comes that close to a
month needs it too. In the months that it needs, whatever would stop `totals` stops the report, with
no CSV. Damage in any other month doesn't stop it.

## The farm's files

Each row's folder has a `YYYY-MM.csv` for each month. Its header is `time,wh`, and each line has an
RFC 3339 time and the watt-hours, to at most three decimal places and without quotes. Further cells
move with their readings, even if the header doesn't name them. Gaps, missing months, CR LF and
lines that are out of order are all fine.

A reading is *blank* if its energy cell is empty, or is `NaN` in any capitals, as it is while an
inverter is offline. It adds no energy, but it moves like any other, and is counted among those that
move. Anything else that isn't a number is damage, such as `N/A`, `-nan`, a space, or a time with no
comma after it.

A monthly file of zero bytes counts as missing, and one with any bytes at all needs its header. An
empty file that takes readings keeps its own owner and permissions. It's empty again once they leave,
unless its logger has added to it.

Symbolic links aren't followed, so a row whose folder is one isn't counted. `plan`, `apply`, `totals`
and `report` name each link at the top of the farm on standard error as left out, unless its name
starts with a dot.

`FARM/.uncross/` records the zone, the corrections and whose readings each file holds. **Back it up
and restore it together with the readings.** Don't edit a corrected file: withdraw, apply, and then
edit. Only a line that was logged since the last `apply` can be mended or removed in place.

### While loggers are writing

Loggers can go on adding to the files, and the next `apply` moves their new readings. Files that may
have to trade readings in a month are a *group*, and they change together, in one *exchange*. If any
of them is damaged, was edited since it was corrected, or is held open for writing, even while it's
empty, `apply` skips that group.

Run the program as the files' owner or as root. Otherwise the new files belong to you, and Linux
can't tell whether a logger has one open. The current month then needs `apply --assume-closed`, as it
does on a network disk. If a disk error, such as a full quota, keeps a file from getting its owner or
permissions, the command names the file and exits with 1. A later `apply` sets them.

A last line with no line feed after it may be half written. So if `apply` would replace or remove
such a file, it names the file, skips its group and exits with 1. `--assume-closed` takes the line as
complete. **Loggers that never end their last line need that option,** in every month.

### After a kill or a power cut

An exchange is *committed* once its journal, `.uncross/exchange.json`, is in place, and no monthly
file changes before that. The next command finishes an exchange that was committed, and discards one
that wasn't. `apply` then does the rest. Lines that loggers add meanwhile count as they always do.

Leave the hidden `.YYYY-MM.uncross-*` files in the rows' folders alone, since they may have a
reading's only copy. If one of the exchange's files has lost its corrected readings, every command
names it, exits with 1 and changes nothing, until they're back. But a report that doesn't need that
month names the problem on standard error and goes on, as it does for any committed exchange that
can't be finished.

### Restoring and archiving

If a corrected month's record, such as `.uncross/2026-04.json`, is missing or emptied, `plan`,
`apply` and `totals` name it, exit with 1 and change nothing in that month, until it's put back. An
empty file beside it, `corrected-2026-04`, marks the month as corrected. If you've restored all of a
month's originals yourself, remove both.

If `.uncross/corrections.json` is missing or emptied while any month is corrected, every command
names it and exits with 1, until it's put back. The same happens if the file had corrections that
weren't applied yet, or the farm's zone, which `.uncross/has-corrections` marks. If you have no
backup, write `{"last_number": 1}` to the file, set the zone, and enter the corrections again before
the next `apply`.

Don't copy an original back over its corrected file: withdraw and apply instead. Most copies count
as edits. If a corrected file has grown since its last exchange, and from its first byte through its
first added reading it's the same as its original, it's taken for a copy too. `plan` and `apply`
skip its group, `totals` prints nothing, and each exits with 1 and gives the first added line's
number. Remove **all** the repeated lines to go on, since any other repeated line is a new reading.

You may archive a corrected month, if all of its files go or are emptied, and `.uncross/` stays.
`plan`, `apply` and `totals` then name it on standard error as left out, unless `--month` asks for
another, and their exit code isn't affected. A withdrawal reaches it at the first `apply` after its
files are back.

### Upgrading

**Run `apply` once after upgrading.** It makes the marks, even if it moves nothing, and replaces any
that are lost. On a farm that an older build corrected, a deleted record is only noticed from then
on. An emptied record, or a lost `corrections.json` while a month is corrected, is noticed at once.
Don't go back to an older build, which may leave the marks behind when it restores a month, or
refuse `corrections.json` once it has a zone.

## Limits

### What can give a wrong figure or lose a reading, with no warning

- **Use a decimal point.** A comma starts a further cell, so `101,5` counts as 101 Wh.
- A file that was never corrected is billed as it stands, even if it has been cut short. A month
  that was never corrected drops out without a word if its files go.
- Any stray folder in the farm is a row, so a copy of a file in `farm/backup/` is added to the total.
- A backup from between two `apply` runs, copied over its file, can count a line twice.
- A file that's only away for a while, as when it's compressed, is made anew if readings have to go
  there. Bringing it back overwrites the moved readings, and the month is then refused as edited.
- Loggers take no lock. One that stalls while opening a file, for the whole of that file's
  replacement, writes to the discarded version.
- Until an interrupted exchange is finished, another program may see it half made. Such a farm has to
  be copied with its hard links, as `cp -a` and `rsync -aH` do, or a line that was logged during the
  exchange could be doubled.
- An exchange that's killed before its commit is discarded without checking its files.
- A row's name that isn't UTF-8 changes in a report, though its figures are right.
- The zones' rules are built in. If the law changes your clocks, build the program again with an
  up-to-date Stet.

### Losses of the program's own files that go unnoticed

- All of `.uncross/` can be lost unnoticed, and so can a file that goes together with its mark, or
  before it has one. A `correct` or a `zone` that's killed can leave the mark to the next `correct`,
  `amend` or `apply`.
- Nothing shows that an unfinished exchange has lost its journal. A month's record is saved after
  its last group, so until then the journal also stands for the groups that are done.
- The hidden new version of a missing file isn't missed if its logger then makes that file with the
  same lines.
- In an exchange that an older build left, the hidden new version of a file that only gives its last
  readings away isn't missed if its hidden backup is lost too, or was copied without its hard link.
- A `corrections.json` that's replaced by an older copy is taken for what the technicians entered.
- A record that's replaced by an older copy, or has a whole group cut out of it, is believed so long
  as the files that it still describes match it.

### What can hold up work

- If an exchange that was killed before its commit can't be cleared away, it stops every command,
  including every month's report.
- Restoring originals over an unfinished exchange stops every command. Run any command first, so
  that the exchange is finished.
- A logger that adds a header to its empty file, after `apply` has filled it, stops that month's
  totals and reports until the second header is removed.
- A logger that starts a missing file during an exchange stops every command if its header differs,
  even just by a byte-order mark, until that file is moved elsewhere.
- A logger that starts a line in the instant before a made file is removed, and ends it in a new file
  with no header, stops every command until that's mended by hand.
- If a logger's first line after an exchange repeats the first reading that its file gave away, the
  file can be taken for an original that was copied back.
- A file that the program made keeps the columns that it borrowed, so it can't then trade readings
  with a file that has other columns. Withdraw and apply first, so that it's removed.
- A long report keeps other runs waiting until its output has been read, so don't leave one open in a
  pager.

### Time and memory

The program holds one month's record, and that month's files for one group, in memory. In a trial
with 200 rows in a single group and a reading every minute, moving 13.5 million readings took about
8 s and 1.4 GB. The time grows in step with the number of rows, however they're grouped. Lines that
run neither oldest nor newest first make the record large: 200 rows in pairs, with each day logged in
two runs, took 5 s and 1.2 GB for 3.2 million readings, and left a record of 400 MB.

A report holds one file at a time, and each period's sums. On 200 rows with 16 million readings, a
report of 10,000 periods took 3 s and 15 MB.

## What's proved, and what's only tested

`stet prove` checks the proofs, and `stet test --scripts` runs the tests. Those in `src/tests/` run
the whole program on a simulated machine, with a file for each subject. The scripts in `test/` run
the built program on a real disk, and one of them runs the example above.

### Proved, for all inputs

- **Corrections.** A sensor's row at any time is that of the last correction which names it and is
  in force, from `--from` up to but not including `--until`. Corrections are checked before they're
  saved. They fail that check exactly when two sensors would have the same row at once, or a
  correction doesn't end after it starts, or names a sensor twice. A clash that's found is real.
- **Files.** Splitting a file into lines keeps every byte. A corrected file, with its record in
  `.uncross/`, reads back as the same readings, from the same sensors and in the same order. Whole
  lines that are added later count as the next readings of the file's own sensor.
- **Plans.** A plan says what `apply` is to write for one group.
  - Every reading ends up in its true row's file. None is lost, doubled or altered, so the total for
    each interval stays the same.
  - A file is only rewritten if it has to give or take a reading, and only removed if this program
    made it and it has no readings. Taking a group's records out of the month's, and putting them
    back, changes no other row's.
  - A rewritten file is in order of time, or as logged if it has only its own sensor's readings.
  - No plan loses anything that's needed to restore an original, and a plan with no corrections
    gives each original's bytes back exactly. For an original that was empty, that's only tested.
- **Totals.** Counting a file adds each reading once to its sensor's logged energy, and once to its
  true row's corrected energy. The two add up to the same farm total.
- **Reports.** The periods run from `--from` up to `--until`, and each time between them is in
  just one. Counting a file adds each reading to the period that has its time and to no other: once
  to its sensor's logged energy, once to its true row's corrected energy, and once to that row's
  readings unless it's blank. So the parts add up to the whole, and in each period the two energies
  have the same farm total. The rule that picks a report's months picks every month whose files may
  hold one of its times.
- **Blank readings.** Counting a file gives every row the same energies as if it had no blank
  readings, in the totals and in each period of a report. What's proved of a plan covers them too.
- **The zone.** Setting it changes no correction, and the corrections alone decide a reading's row.
- **The order of an exchange.** The step that replaces a monthly file only runs once the exchange
  has been committed to its journal, `.uncross/exchange.json`. That holds after a kill too.

### Where those proofs stop

- **They don't show that readings survive a kill.** What each step does on the disk is only tested,
  and so is finishing an interrupted exchange.
- They're about one plan for one group. That rows are grouped rightly, and that the plans and the
  loggers' additions of a whole history chain together, is only tested. So is gathering the groups'
  records into the month's, and amending them when a half-written line is finished.
- They take any line that's added to a file for a new reading. Telling that from an original that
  was copied back is only tested.
- A plan may be refused, as for a damaged file. That a sound one is accepted is only tested, and no
  proof rules out a panic.
- They take a line's time and energy as they're read, and trust the records in `.uncross/`. Reading
  times and energies, telling which readings are blank, and noticing an edited file or a damaged or
  lost record, are only tested.
- They start at the corrections, and end at the plan and the sums. That a command enters, amends or
  withdraws what you asked is only tested. So are going through every month and row, and what's
  printed.
- They know nothing of zones. Which moment a date or a time means, and that periods are cut where
  local days and months start, are only tested.

### Checked as the program runs

Whenever it counts readings or makes a plan, the program checks that the saved corrections have no
clash, that a month's record has each of its readings just once, and that a corrected file still
begins with the bytes that were written. It also refuses a plan that would send a reading outside its
group. Before an exchange replaces anything, each of its new versions is checked, including those
that are already in place.

### Only tested

- **Whole histories** are generated, with five rows, every kind of amendment, loggers that write to
  files the program made, blank readings, empty files, changes of zone, and kills. They're compared
  with a plain model, and then undone to the byte, which includes removing the files that were made.
- **Connected files change together** under simulated kills, power cuts and failing disks, for one
  group and for two in a month, and under real kills. Network disks are only simulated.
- **Finishing an exchange discards no reading** when a file is cut short, emptied, removed or
  overwritten by a backup, after a kill at a randomly chosen step.
- **A report's CSV is the same before and after `apply`.** It's compared with the model after
  generated histories, and taken before each of an exchange's file operations, with or without a
  kill. Which damage stops a report is tried by examples.
- **Restoring and archiving** are tried after generated histories: each file in `.uncross/` is lost,
  originals are copied back and months are archived. An original is also copied back before each of
  an exchange's file operations, and links of several kinds are added to a farm.
- **An empty file counts as missing.** A logger also leaves one, or starts one, before each of an
  exchange's file operations.
- **Loggers** write before each of an exchange's file operations, repeat their lines, or never sync.
  They also write a line in two parts, with `apply` run in between, or start it at any of its steps.
- **Two commands** are run at once.
- **Owners and permissions** are tried on a real disk, and with each change to a simulated disk
  failing in turn. Running as a user other than root is only simulated.
