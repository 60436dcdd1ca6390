# Notes

## Rules that must always hold
1. Every reading belongs to exactly one row: none is lost, doubled or altered.
2. The farm's total for each interval never changes, so its change is zero in every report's period.
3. Two sensors never have the same row at once.
4. Withdrawing all corrections restores the original files exactly.
5. Only the readings that are in the wrong row move, and no other file is rewritten.
6. Connected files change together or not at all, even if the program is killed halfway. Finishing
   an interrupted exchange never discards a reading's only copy.
7. Losing any one file in `.uncross/`, with no exchange unfinished, never gets a reading moved
   wrongly, a wrong total printed or the zone forgotten. That includes corrections which were never
   applied. A kill never makes a file seem lost.
8. Copying an original back over its corrected file never counts a reading twice.
9. Totals and reports never leave out a corrected month or a linked row without saying so.
10. However a span of time is cut into periods, each row's parts add up to its whole, even across
    days of 23 or 25 hours. No reading is billed twice or missed.
11. A report's CSV is the same before and after `apply`.
12. Changing the zone never changes which row owns a reading.
13. A blank reading never changes any energy figure, for any row or period. A report's `readings`
    counts just the readings that have a number, each under its true row.
14. Without `--assume-closed`, a line written in two parts ends up whole, in its true row.
15. A disk error never leaves a file with the wrong owner or permissions for good. That includes
    the records in `.uncross/`.

## Other rules

### Corrections and rows
- A correction isn't a further swap on top of an earlier one, so entering it twice does no harm. A
  sensor that no correction names is on its own row, so `A=B` alone clashes with sensor B.
- An amended correction keeps its number and its place in the order. Numbers are never reused.
- `lost+found` isn't a row, and nor is a folder that starts with a dot. A row with `=` in its name
  can't be corrected.

### Readings and files
- A reading is owned by its time alone, and is never split. A time that a sensor logs twice is two
  readings, and a time more than a day outside its file's month is damage.
- A file that holds another sensor's readings is written in order of time.
- Readings don't move between files whose headers differ.
- A missing file is made when readings have to go there, with the header, owner and permissions of
  the file they come from. It's removed when they leave, unless its logger has added to it. So is an
  empty file that only appeared after its exchange was planned.
- A corrected file that's been emptied is refused as missing, unless its whole month is archived.
- "Exactly" covers a file's bytes, owner and permissions. Its modification time is new, so that
  backups notice, any other hard link keeps the old contents, and set-ID bits are dropped.
- If an owner or permissions can't be set, the group is skipped, or its exchange is left unfinished
  if it's committed. An error that's gone at the second try isn't a failure. "Not permitted", "not
  supported" and an owner that the system has no number for count as the system not permitting it.

### Half-written lines
- A half-written line that isn't a reading yet, such as half a time, is damage until it's finished.
- A file that only trades equal readings keeps its bytes, so its unended last line holds up nothing.
  If that line traded places and its logger then carries it on, the two readings have yet to move.
  But the group is skipped if taking that trade back would leave a file with just its own readings,
  and not in the order they were logged, since rule 4 comes first.

### Groups and unfinished exchanges
- Files are connected within a month, by a correction in force then or by holding each other's
  readings. Each group is committed separately, so a kill can leave some groups done and not others.
  The last one that was committed counts as unfinished until the month's record is saved.
- A committed exchange stays unfinished for as long as any of these holds. It then stops every
  command but a report that doesn't need its month.
  - A file's new version is removed or damaged, even one that's already in place or only traded
    equal readings. No file changes until it's put back.
  - A file that's waiting to be replaced has been edited, or its original copied back. Undo that, or
    empty the file, or move it elsewhere.
  - An original has been copied back over a file that's already in place. Remove the repeated lines.
  - A waiting file has lost lines that were logged since its exchange was planned, and a hidden file
    beside it still has them. Put them back, or remove them there too.
  - The month's record, or the journal of an earlier group in that month, is damaged or lost.
  - A logger keeps a file open, or writes faster than the file can be saved. Each command tries for
    5 s.
  - The journal can't be read. The month is then unknown, so this stops every report too.
- If a file's owner or permissions change while its exchange is unfinished, or its logger makes it
  first, it keeps those that it has then.
- A kill can leave a hidden file whose name ends in `.saving~`. It's never read.

### Totals and reports
- No totals are printed if a file that they'd count is damaged, or after an `apply` that skipped a
  group.
- `plan` and `apply` stop at a month whose record is damaged or lost, and leave the later months.
  An archived month's record isn't read, so that only shows once its files are back.
- A row whose folder is missing or linked is in a report if it owns any of its readings, even a blank
  one. It comes after the other rows, as in `totals`, and has a line in every period.

### Zones and times
- A zone's name is case-sensitive, and old names such as `US/Pacific` work.
- A time without an offset has no fraction of a second. A date or such a time is refused if it falls
  outside the years 0 to 9999 in UTC.
- An offset is printed in whole minutes. Where a zone's had seconds, as California's did until 1883,
  the time of day makes up for them, so the moment is exact. A time whose local year would be
  outside 0 to 9999 is printed in UTC.
- A date that a zone skipped means the start of the next day, and has no period in a report.
