# Reviews

Bugs 1 to 4 and gap 14 have since been fixed, and so has the time in gap 10.

## 2027-01-09, at c7c46de

Two bugs, both in the command that follows a kill. The program wasn't changed.

### What was tried
All on the built program, as root on a local disk:
- About 16,000 random histories against a separate model: overlapping corrections, amendments, blank
  readings, empty and missing files, CR LF, zones, and real kills and disk errors, with loggers
  writing in between. Each that ran to its end was undone to the byte. None gave a wrong figure or
  lost a reading. About 90 stopped with a refusal, from bug 2 or from gaps 6 and 7.
- Two live loggers during 7,000 commands, run three at a time. No line was lost or reordered.
- Odd energies, times and row names, the calendar's ends, links, a pipe for a file, ACLs, a farm
  inside a farm, files cut short or replaced, and the program piped into itself.
- 200 rows with 8 million readings under 21 farm-wide corrections (`apply` took 11 s), and 1,000
  rows in pairs (5 s).

Not tried: another user, a network disk, and a real power cut.

### Bugs
Each example starts in an empty folder. This kills `apply` after it has replaced A's file, and before
it replaces B's:

    killed_apply() {
      strace -f -o /dev/null -e trace=renameat -e inject=renameat:signal=KILL:when=4 uncross farm apply
    }

**1. If a file that was already replaced is cut short after a kill, the next command destroys the
only copy of its readings, and exits with 0.**

    mkdir -p farm/A farm/B
    printf 'time,wh\n2026-04-10T12:00:00Z,100\n2026-04-20T12:00:00Z,101\n' > farm/A/2026-04.csv
    printf 'time,wh\n2026-04-10T12:00:00Z,200\n2026-04-20T12:00:00Z,202\n' > farm/B/2026-04.csv
    uncross farm correct --from 2026-04-15 A=B B=A
    killed_apply
    truncate -s 33 farm/A/2026-04.csv    # or copy an older backup of A over it
    grep -rl ,202 farm                   # B's file still has the reading
    uncross farm list
    grep -rl ,202 farm                   # no file has it

- Right answer: `list` exits with 1, names A's file, and leaves B's alone. NOTES.md says "If an
  unfinished exchange's new version of a file is removed or damaged, every command stops, and no file
  changes, until it's put back", and rule 1 says that no reading is lost. That's what happens if A's
  file is emptied, or if the same cut is made before it's replaced.
- What it did: `list` printed the corrections, gave no warning, exited with 0 and replaced B's file.
  The 202 Wh reading is then nowhere in the farm. `totals` and `apply` refuse the month with "undo
  that edit", even after `withdraw --all`, and there's nothing left to undo it from.

**2. After a kill, a logger's ordinary new line can stop every command, with nothing damaged.**
It takes a line with the same bytes as the reading that its file has just given away. Two rows log
the same bytes whenever both are offline or dark, so one logger only has to be late.

    mkdir -p farm/A farm/B
    printf 'time,wh\n2026-04-10T12:00:00Z,100\n' > farm/A/2026-04.csv
    printf 'time,wh\n2026-04-10T12:00:00Z,200\n2026-04-20T12:00:00Z,NaN\n' > farm/B/2026-04.csv
    uncross farm correct --from 2026-04-15 A=B B=A
    uncross farm apply
    uncross farm withdraw --all
    killed_apply
    echo 2026-04-20T12:00:00Z,NaN >> farm/A/2026-04.csv    # sensor A's first line for that time
    uncross farm totals

- Right answer: the exchange is finished, each row keeps its own blank reading, and the totals are
  100 Wh for A and 200 Wh for B. README.md says that loggers can go on adding to the files, and that
  the next command finishes an interrupted exchange. No line was repeated by its sensor, and no
  original was copied back. With `nan` in place of A's `NaN`, it gives that answer.
- What it did: `totals`, `apply`, `list` and April's `report` each exit with 1 and "neither
  A/.2026-04.uncross-new nor A/2026-04.csv has the corrected readings; put back the one that had
  them". A's file does have them, and nothing was taken away. It stays that way as the logger goes
  on, and if the file is moved elsewhere.

### Gaps for the owner to decide
README.md or NOTES.md names or allows each of these. Each was tried, and could hurt a user.

A wrong figure or a lost reading, with no warning and exit code 0:
1. **A backup from between two `apply` runs counts readings twice.** Rule 8 only guards against the
   first original. With B's file empty and A and B swapped, apply, log 50 Wh to A, back A up, apply,
   and copy the backup over A. The farm's total goes from 251 to 301 Wh, and the next `apply` writes
   the line to B a second time.
2. **A file that's cut short is billed as it stands,** unless it was corrected. A last line of `101`
   that's cut to `10` counts as 10 Wh. Cut at its comma it's now a blank reading, and a file cut to
   nothing is a missing one. A decimal comma, as in `101,5`, counts as 101 Wh.
3. **Some losses in `.uncross/` go unnoticed.** In bug 1's farm, removing `exchange.json` after the
   kill makes the farm's total 704 Wh in place of 603. Losing a record with its mark, or putting back
   an older record, makes `apply` swap corrected readings back to the wrong rows. So does losing the
   whole folder and entering the correction again. An older `corrections.json` undoes newer ones.
4. **Any folder is a row, and a month that was never corrected can vanish.** A copy of A's file in
   `farm/backup/` is added to the farm's total. A report on an archived month that was never
   corrected bills zero, even if a correction is waiting for it.
5. **A logger that stalls while opening its file,** for the whole of its replacement, loses its line.

Work or bills that are held up:

6. **A logger that repeats the first reading that its file gave away** is taken for a copied
   original. The advice is to remove the line, which NOTES.md otherwise counts as a reading.
7. **A logger that starts a missing file during an exchange** stops every command, if its header
   differs by as little as a byte-order mark. Moving the file away leaves its readings unbilled.
8. **An empty file doesn't quite hold up nothing,** as the ticket asks. While its offline logger has
   it open, `apply` skips its group. And once it has taken readings it has a header, so a logger that
   comes back and adds its own header damages it, which stops that month's totals and bills.
9. **A long report keeps other runs waiting until its output has been read.** So this never ends,
   even with two rows, though it does say that it's waiting for the lock. A report that's left open
   in a pager would hold up a scheduled `apply` in the same way.

       uncross farm report --from 2024-01-01 --until 2026-01-01 --by day |
         { read line; uncross farm zone; cat; }

10. **Shuffled files are slow.** 50 pairs of rows with a month of five-minute readings took 11 s, and
    left a record of 97 MB.

A farm that was copied without its hard links after a kill, at four different steps, doubled nothing.

## 2027-01-09, a second review, at 3680e5d

Three more bugs, numbered on from those above, which are still open. The program wasn't changed.

### What was tried
All on the built program, as root on a local disk, and aimed at what the first review left:
- Loggers that write a line in two parts, or upload each string's day in turn.
- 15,000 runs of `apply`, `totals` and `report` with one failing system call, for each call on a file
  or a folder and five kinds of error. None gave a wrong figure or lost a reading. See gap 14.
- 3,700 exchanges, killed at each step in turn, most with a second kill in the next `apply`. After
  each, loggers replaced their files by renaming, or the farm went through `tar`. Withdrawing gave
  every row its own lines back, in order.
- Every day's start from 2000 to 2041, in 598 zones, against Python. They agree up to September
  2026. Then 13 differ, in Morocco, Canada and Cuba, probably because Python's rules are from 2025.
- Immutable and append-only files and folders, rows that share a hard link, a linked farm, names that
  aren't UTF-8, a full or closed output, and odd command lines.
- A month of 4,000 rows in pairs (`apply` took 24 s), and 200 rows under 112 corrections (17 s).

Still not tried: another user, a network disk, and a real power cut.

### Bugs
Each example starts in an empty folder.

**3. If `apply` runs while a logger is halfway through a line, the rest of the line lands on another
row's reading, and the month's bills stop.** No kill is needed. It takes a logger that closes the
file in between, such as a script that writes the time, and then asks the inverter for the energy.

    mkdir -p farm/A farm/B
    printf 'time,wh\n2026-04-10T12:00:00Z,100\n2026-04-20T12:00:00Z,101\n' > farm/A/2026-04.csv
    printf 'time,wh\n2026-04-10T12:00:00Z,200\n2026-04-20T12:00:00Z,202\n' > farm/B/2026-04.csv
    uncross farm correct --from 2026-04-15 A=B B=A
    printf '2026-04-21T12:00:00Z,' >> farm/A/2026-04.csv    # the logger starts a line
    uncross farm apply
    echo 103 >> farm/A/2026-04.csv                          # and finishes it
    tail -n 1 farm/A/2026-04.csv farm/B/2026-04.csv
    uncross farm totals

- Right answer: 302 Wh for A and 404 Wh for B, as when `apply` runs a moment earlier or later. Rule 1
  says that no reading is lost or altered. README.md says "Loggers can go on adding to the files",
  and neither it nor NOTES.md asks for a whole line at a time.
- What it did: `apply` exited with 0. B's 202 Wh reading then reads `202103`, and the 103 Wh one is a
  blank. `totals`, April's `report` and `apply` exit with 1 and "A/2026-04.csv was corrected, and has
  been edited since; undo that edit", even after `withdraw --all`. Undoing it as told leaves B's bill
  103 Wh short, with no warning.
- A split inside the number is refused too. So is a line that doesn't move at all, as with
  `--from 2026-04-01 --until 2026-04-15`, where both files are perfectly sound.

**4. `apply` takes over three minutes on one month of 200 rows, if each day is logged in two runs.**
Here each row has two strings, and its logger writes one string's day after the other's.

    python3 - <<'END'
    import os
    for row in range(1, 201):
        os.makedirs(f"farm/r{row}")
        with open(f"farm/r{row}/2026-01.csv", "w") as f:
            f.write("time,wh,string\n")
            for day in range(1, 29):
                for string in (1, 2):
                    for t in range(0, 1440, 5):
                        f.write(f"2026-01-{day:02}T{t // 60:02}:{t % 60:02}:00Z,{row},{string}\n")
    END
    uncross farm correct --from 2026-01-01 \
      $(for i in $(seq 1 2 200); do echo "r$i=r$((i + 1)) r$((i + 1))=r$i"; done)
    time uncross farm apply
    time uncross farm plan

- Right answer: seconds. With the same lines in order of time, `apply` takes 3 s and `plan` 0.3 s.
  README.md calls lines that are out of order "fine", and only warns of those "in no order at all".
- What it did: `apply` took 191 s, and left 390 MB in `.uncross/` for 83 MB of readings. `plan` then
  took 106 s to find nothing to move. Bills wait for the lock meanwhile. This is gap 10, but on tidy
  files, and it takes minutes.

**5. An exchange that was killed before its commit, and can't be cleared away, stops the reports for
every month.** It takes a row's folder that can't be changed, which `chattr` stands in for here.

    mkdir -p farm/A farm/B
    printf 'time,wh\n2026-04-20T12:00:00Z,101\n' > farm/A/2026-04.csv
    printf 'time,wh\n2026-04-20T12:00:00Z,202\n' > farm/B/2026-04.csv
    printf 'time,wh\n2026-06-10T12:00:00Z,7\n' > farm/A/2026-06.csv
    uncross farm correct --from 2026-04-15 --until 2026-04-25 A=B B=A
    strace -f -o /dev/null -e trace=renameat -e inject=renameat:signal=KILL:when=2 uncross farm apply
    chattr +i farm/A
    uncross farm report --from 2026-06-05 --until 2026-06-20
    chattr -i farm/A

- Right answer: June's CSV, with 7 Wh for A, and exit code 0. The ticket says that "an exchange that
  can't be finished doesn't hold up a report that doesn't need its month", and so does README.md.
  With `when=3`, which kills it just after the commit, it gives that answer.
- What it did: it printed no CSV, and exited with 1 and "an exchange is unfinished", though no
  monthly file had changed. The same happens if B's folder is moved and linked after the kill.

### More gaps for the owner to decide
11. **A file that's only away for a while is made anew, with no warning.** In bug 3's farm, compress
    B's file before `apply`, and bring it back with `gunzip -f` after. That overwrites the only copy
    of A's 101 Wh reading. The month is then refused as edited, with nothing to undo the edit from.
12. **Restoring a month's originals after a kill leaves no documented way on.** After `killed_apply`,
    copy both originals back. Every command then asks for the corrected file to be put back, which
    has just been overwritten. Moving the restored file elsewhere doesn't help.
13. **A made file keeps the columns that it borrowed.** Swap A (`time,wh,volts`) with a B that has no
    file, apply, and amend that to swap B with C (`time,wh`). `apply` skips the group for "different
    columns", though B's logger never had any, and A's readings stay in B.
14. **An error in setting a new file's owner or permissions isn't a failure.** A made file, or one
    that's emptied again, was left to root with no warning and exit code 0. A lost mode is mentioned.
15. **A row's name that isn't UTF-8 changes in a report.** Latin-1 `Süd` has U+10FEFC for its `ü`
    there, while `totals` prints the folder's own bytes. The figures are right.
