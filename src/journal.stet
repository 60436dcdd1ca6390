// Changes a group of monthly files and their arrangement together, whenever the program is stopped.
//
// 1. `prepare` saves a draft of the journal, and writes each new file beside the one it replaces.
// 2. `commit` renames the draft. That one step decides that the exchange happens. The new files are
//    then put in place.
// 3. `conclude` saves the month's arrangement, and removes the journal.
//
// The arrangement grows with the farm, so it's saved just once, after all of the month's groups.
// Until then each journal has its own group's records, and is kept when the next takes its place.
//
// `recover` discards a draft and finishes a journal. All of these need the farm's lock.
import file_details
import io
import json { Json }
import time { YearMonth }
import ./arrangement { Arrangement }
import ./exchange { Exchange }
import ./open_lines
import ./problem { Problem }
import ./records
import ./replacement { Replacement }

data Journal {
  month: YearMonth,
  replacements: List<Replacement>,
  group: Arrangement = Arrangement {},  // the records that those files have afterwards
  earlier: Size = 0,                    // how many journals were kept before this one
  applied: Arrangement? = none,         // older builds saved the whole month's records instead
}

Journal is Json { is_saved = true }

// A month's exchanges that have been made, and aren't in its saved arrangement yet.
pub type Batch { journals: List<Journal> }

pub fn Batch.new() -> Batch { Batch { journals: [] } }

// Shows that all of an exchange's new files are on the disk.
pub unique type Prepared { journal: Journal }

// Changes no monthly file. `applied` is the month's saved arrangement. After a failure, `discard`
// clears up.
pub fn prepare(
  top: io.Folder,
  batch: Batch,
  planned: Exchange,
  applied: Arrangement,
  assume_closed: Bool,
) -> Prepared {
  var records_after = copy planned.applied
  if not assume_closed {
    open_lines.mark(edit records_after, planned.rewrites, applied)
    open_lines.check_can_be_taken_back(records_after, planned.month)
  }

  journal = Journal {
    month: planned.month,
    replacements: planned.rewrites.map(rewrite => Replacement.of(planned, rewrite)),
    group: records_after,
    earlier: batch.journals.size,
  }

  records.save(top, records.draft, journal)
  for at, rewrite in planned.rewrites { journal.replacements[at].stage(top, rewrite) }

  // A file that keeps its bytes still gets a new record, so it's checked like the others.
  for replacement in journal.replacements { replacement.check(top, assume_closed) }
  Prepared { journal }
}

pub fn discard(top: io.Folder) {
  draft = records.load<Journal>(top, records.draft) else return
  for replacement in draft.replacements { replacement.discard(top) }
  top.remove(records.draft)
}

pub fn commit(top: io.Folder, edit batch: Batch, take prepared: Prepared) {
  // No monthly file changes until the decision is on the disk.
  claim before Replacement.install(_, _) { io.Folder.rename(to: records.journal) returned _ }

  Prepared { journal } = take prepared
  if journal.earlier > 0 {
    kept = records.kept_journal(journal.earlier)
    top.remove(kept, durable: false)
    file_details.make_hard_link_in(top, records.journal, kept)
    top.sync(records.folder)
  }

  top.rename(records.draft, records.journal)
  journal.install(top)
  batch.journals.push(journal)
}

// `applied` is the month's saved arrangement, which may have the batch's records already.
pub fn conclude(top: io.Folder, batch: Batch, take applied: Arrangement) {
  last = batch.journals.last() else return
  for journal in batch.journals {
    applied.update(journal.replacements.map(replacement => replacement.row), journal.group)
  }

  records.save_arrangement(top, last.month, applied)

  // The journal goes last, and first stops counting on the others.
  if last.earlier > 0 {
    records.save(top, records.journal, Journal {
      month: last.month,
      replacements: [],
      earlier: 0,
      group: Arrangement {},
    })
  }

  records.remove_kept_journals(top)
  top.remove(records.journal)
}

pub fn recover(top: io.Folder) {
  // A draft is never installed.
  claim before Replacement.install(_, _) {
    last records.load<Journal>(_, name) returned some(_) and name == records.journal
  }

  if not top.exists(records.draft) and not top.exists(records.journal) { return }

  // The last run may have been killed before its decision was durable.
  top.sync(records.folder)
  if records.load<Journal>(top, records.journal) is some(journal) { journal.finish(top) }
  discard(top)
}

// Returns the month of the exchange that's committed and unfinished, if there is one.
pub fn committed_month(top: io.Folder) -> YearMonth? {
  records.load<Journal>(top, records.journal)?.month
}

// Each step can be repeated.
fn Journal.finish(self, top: io.Folder) {
  applied = @applied else records.load_arrangement(top, @month)
  @install(top)
  var batch = Batch.new()
  for number in 1..=@earlier {
    name = records.kept_journal(number)
    batch.journals.push(records.load<Journal>(top, name)
      else fail Problem { message: "{name} is missing; put it back" })
  }

  batch.journals.push(Journal { ..self, group: @applied else @group })
  conclude(top, batch, applied)
}

fn Journal.install(self, top: io.Folder) {
  // An old version is only given up once the readings that leave it are known to be elsewhere.
  for replacement in @replacements { replacement.check_new_version(top) }
  for replacement in @replacements { replacement.install(top) }
}
