// Changes a group of monthly files and their arrangement together, whenever the program is stopped.
//
// 1. `prepare` saves a draft of the journal, and writes each new file beside the one it replaces.
// 2. `commit` renames the draft. That one step decides that the exchange happens.
// 3. The new files are put in place, the arrangement is saved, and the journal is removed.
//
// `recover` discards a draft and finishes a journal. All of these need the farm's lock.
import io
import json { Json }
import time { YearMonth }
import ./arrangement { Arrangement }
import ./exchange { Exchange }
import ./open_lines
import ./records
import ./replacement { Replacement }

data Journal { month: YearMonth, replacements: List<Replacement>, applied: Arrangement }

Journal is Json { is_saved = true }

// Shows that all of an exchange's new files are on the disk.
pub unique type Prepared { journal: Journal }

// Changes no monthly file. After a failure, `recover` clears up.
pub fn prepare(
  top: io.Folder,
  planned: Exchange,
  earlier: Arrangement,
  assume_closed: Bool,
) -> Prepared {
  replacements = planned.rewrites.map(rewrite => Replacement.of(planned, rewrite))
  applied = if assume_closed { planned.applied } else { open_lines.noted(planned, earlier) }
  journal = Journal { month: planned.month, replacements, applied }
  records.save(top, records.draft, journal)
  for at, rewrite in planned.rewrites { journal.replacements[at].stage(top, rewrite) }

  // A file that keeps its bytes still gets a new record, so it's checked like the others.
  for replacement in journal.replacements { replacement.check(top, assume_closed) }
  Prepared { journal }
}

pub fn commit(top: io.Folder, take prepared: Prepared) {
  // No monthly file changes until the decision is on the disk.
  claim before Replacement.install(_, _) { io.Folder.rename(to: records.journal) returned _ }

  top.rename(records.draft, records.journal)
  prepared.journal.finish(top)
}

pub fn recover(top: io.Folder) {
  // A draft is never installed.
  claim before Replacement.install(_, _) {
    last records.load<Journal>(_, name) returned some(_) and name == records.journal
  }

  if not top.exists(records.draft) and not top.exists(records.journal) { return }

  // The last run may have been killed before its decision was durable.
  top.sync(records.folder)
  if records.load<Journal>(top, records.journal) is some(journal) { journal.finish(top) }
  if records.load<Journal>(top, records.draft) is some(draft) {
    for replacement in draft.replacements { replacement.discard(top) }
    top.remove(records.draft)
  }
}

// Returns the month of the exchange that's committed and unfinished, if there is one.
pub fn committed_month(top: io.Folder) -> YearMonth? {
  records.load<Journal>(top, records.journal)?.month
}

// Each step can be repeated.
fn Journal.finish(self, top: io.Folder) {
  // An old version is only given up once the readings that leave it are known to be elsewhere.
  for replacement in @replacements { replacement.check_new_version(top) }
  for replacement in @replacements { replacement.install(top) }
  records.save_arrangement(top, @month, @applied)
  top.remove(records.journal)
}
