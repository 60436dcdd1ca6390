# Notes

## Open questions about the spec
None.

## Rules that must always hold
1. Every reading belongs to exactly one row: none is lost, doubled or altered.
2. The farm's total for each interval never changes.
3. Two sensors never have the same row at once.
4. Withdrawing all corrections restores the original files exactly.
5. Only the readings that are in the wrong row move, and no other file is rewritten.
6. Connected files change together or not at all, even if the program is killed halfway.
7. Losing any one file in `.uncross/`, with no exchange unfinished, never gets a reading moved
   wrongly, a wrong total printed or the zone forgotten. That includes corrections which were never
   applied. A kill never makes a file seem lost.
8. Copying an original back over its corrected file never counts a reading twice.
9. Totals and reports never leave out a corrected month or a linked row without saying so.
10. However a span of time is cut into periods, each row's parts add up to its whole, even across
    days of 23 or 25 hours. No reading is billed twice or missed.
11. A report's CSV is the same before and after `apply`, and the farm's change is zero in every
    period.
12. Changing the zone never changes which row owns a reading.
13. A blank reading never changes any energy figure, for any row or period.
14. A report's `readings` counts just the readings that have a number, each under its true row.
15. Without `--assume-closed`, a line written in two parts ends up whole, in its true row.
16. Finishing an interrupted exchange never discards a reading's only copy.
17. A disk error never leaves a file with the wrong owner or permissions for good. That includes
    the records in `.uncross/`.

## Other rules
- A correction states which row a sensor was really on. It isn't a further swap on top of an earlier
  one, so entering it twice does no harm.
- Entering, amending and withdrawing change only the corrections. Readings move at the next `apply`.
- An amended correction keeps its number and its place in the order. Numbers are never reused.
- A sensor that no correction names is on its own row, so `A=B` alone clashes with sensor B.
- A row is any folder in the farm but `lost+found` and those that start with a dot. Symbolic links
  aren't followed. A row with `=` in its name can't be corrected.
- A reading is owned by its time alone, and is never split. It stays in the month it was logged in.
- A file may hold times up to a day outside its month, for loggers on local time, and no further.
- A time that a sensor logs twice is two readings. Both move, and both count.
- A file that holds another sensor's readings is written in order of time.
- A missing file is made when readings have to go there, with the header, owner and permissions of
  the file they come from. It's removed when they leave, unless its logger has added to it.
- An empty file that has to take readings is skipped, with its group, while it's open for writing,
  as any other file is. Replacing it would lose what its logger writes next.
- A file that only trades equal readings keeps its bytes, so its unended last line holds up nothing.
  If that line traded places and its logger then carries it on, the two readings have yet to move.
- The exception is where taking that trade back would leave a file with just its own readings, but
  not in the order they were logged. Rule 4 comes first, so the group is skipped.
- A half-written line that isn't a reading yet, such as half a time, is damage until it's finished.
- A corrected file that's been emptied is refused as missing. If all of a corrected month's files are
  empty or missing, the month counts as archived.
- An empty file that only appears after its exchange was planned takes its readings too, but is
  removed when they leave.
- If an owner or permissions can't be set, the group is skipped, or its exchange is left unfinished
  if it's committed. An error that's gone at the second try isn't a failure. "Not permitted", "not
  supported" and an owner that the system has no number for count as the system not permitting it.
- If a file's owner or permissions change while its exchange is unfinished, or its logger makes it
  first, it keeps those that it has then.
- A line may have more cells than its header. Further cells are the logger's business.
- Readings don't move between files whose headers differ.
- "Exactly" covers a file's bytes, owner and permissions. Its modification time is new, so that
  backups notice, any other hard link keeps the old contents, and set-ID bits are dropped.
- Files are connected within a month, by a correction in force then or by holding each other's
  readings. Each group is committed separately, so a kill can leave some groups done and not others.
  The last one that was committed counts as unfinished until the month's record is saved.
- Totals follow the corrections even before `apply`, and say if readings have yet to move. None are
  printed if a file that they'd count is damaged, or after an `apply` that skipped a group.
- Where an unfinished exchange stops every command, a `report` that doesn't need the month goes on,
  unless the journal can't be read, since the month is then unknown.
- If a file is edited while it's waiting to be replaced, every command stops until the edit is undone
  or the file is moved elsewhere or emptied. An original that's copied back then counts as such an
  edit.
- A logger may start a missing file while an exchange is making it. If its header differs, even just
  by a byte-order mark, every command stops until the logger's file is moved elsewhere.
- If an unfinished exchange's new version of a file is removed or damaged, every command stops, and
  no file changes, until it's put back. That includes one that's already in place, and a file that
  only traded equal readings.
- An original that's copied back over a file that's already in place stops every command too, until
  the repeated lines are removed.
- If a waiting file loses lines that were logged since its exchange was planned, and a hidden file
  beside it still has them, every command stops until they're put back or removed there too.
- An exchange isn't finished while its month's record, or the journal of an earlier group in that
  month, is damaged or lost.
- `plan` and `apply` stop at a month whose record is damaged or lost, and leave the later months.
  An archived month's record isn't read, so that only shows once its files are back.
- A logger that keeps a file open, or writes faster than the file can be saved, for 5 s after an
  exchange is committed leaves it unfinished. The next command tries again.
- A kill can leave a hidden file whose name ends in `.saving~`. It's never read.
- Runs on the same farm wait for each other.
- A zone's name is case-sensitive, and old names such as `US/Pacific` work.
- A time without an offset has no fraction of a second. A date or such a time is refused if it falls
  outside the years 0 to 9999 in UTC.
- An offset is printed in whole minutes. Where a zone's had seconds, as California's did until 1883,
  the time of day makes up for them, so the moment is exact. A time whose local year would be
  outside 0 to 9999 is printed in UTC.
- A date that a zone skipped means the start of the next day, and has no period in a report.
- A row whose folder is missing or linked is in a report if it owns any of its readings, even a blank
  one. It comes after the other rows, as in `totals`, and has a line in every period.
