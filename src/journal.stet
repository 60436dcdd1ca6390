// Changes a group of monthly files and their arrangement together, whenever the program is stopped.
//
// 1. `prepare` saves a draft of the journal, and writes each new file beside the one it replaces.
// 2. `commit` renames the draft. That one step decides that the exchange happens. The new files are
//    then put in place.
// 3. `conclude` saves the month's arrangement, and removes the journal.
//
// The arrangement grows with the farm, so it's saved just once, after all of the month's groups.
// Until then each journal has its own group's records, and is kept when the next takes its place.
//
// `recover` discards a draft and finishes a journal. All of these need the farm's lock.
import file_details
import io
import json { Json }
import time { YearMonth }
import ./arrangement { Arrangement }
import ./exchange { Exchange }
import ./open_lines
import ./problem { Problem }
import ./records
import ./replacement { Replacement }

// One group's exchange.
data GroupExchange {
  month: YearMonth,
  replacements: List<Replacement>,
  records_after: Arrangement,  // just this group's
  earlier: Size,               // how many journals were kept before this one
}

// What a journal says.
type Entry =
  | group(GroupExchange)
  // An older build saved all of the month's records with each group's exchange, and kept no others.
  | older_exchange(month: YearMonth, replacements: List<Replacement>, whole_month: Arrangement)
  // The month's record has been saved, and only the journals are left to remove.
  | concluded(month: YearMonth)

// How every build has saved an entry.
data JournalFile {
  month: YearMonth,
  replacements: List<Replacement>,
  records_after: Arrangement = Arrangement {},
  earlier: Size = 0,
  whole_month: Arrangement? = none,
}

JournalFile is Json {
  is_saved = true
  records_after as "group"
  whole_month as "applied"
}

fn JournalFile.into_entry(take self) -> Entry {
  if @whole_month.take() is some(whole_month) {
    return :older_exchange(@month, @replacements, whole_month)
  }

  if @replacements.is_empty() and @earlier == 0 { return :concluded(@month) }
  :group(@into_group())
}

fn JournalFile.into_group(take self) -> GroupExchange {
  JournalFile { month, replacements, records_after, earlier, .. } = take self
  GroupExchange { month, replacements, records_after, earlier }
}

// A month's exchanges that have been made, and aren't in its saved arrangement yet.
pub type Batch { exchanges: List<GroupExchange> }

pub fn Batch.new() -> Batch { Batch { exchanges: [] } }

// Shows that all of an exchange's new files are on the disk.
pub unique type Prepared { group: GroupExchange }

// Changes no monthly file. `applied` is the month's saved arrangement. After a failure, `discard`
// clears up.
pub fn prepare(
  top: io.Folder,
  batch: Batch,
  planned: Exchange,
  applied: Arrangement,
  assume_closed: Bool,
) -> Prepared {
  var records_after = copy planned.records_after
  if not assume_closed {
    open_lines.mark(edit records_after, planned.rewrites, applied)
    open_lines.check_can_be_taken_back(records_after, planned.month)
  }

  draft = JournalFile {
    month: planned.month,
    replacements: planned.rewrites.map(rewrite => Replacement.of(planned, rewrite)),
    records_after,
    earlier: batch.exchanges.size,
  }

  records.save(top, records.draft, draft)
  for at, rewrite in planned.rewrites { draft.replacements[at].stage(top, rewrite) }

  // A file that keeps its bytes still gets a new record, so it's checked like the others.
  for replacement in draft.replacements { replacement.check(top, assume_closed) }
  Prepared { group: draft.into_group() }
}

pub fn discard(top: io.Folder) {
  draft = records.load<JournalFile>(top, records.draft) else return
  for replacement in draft.replacements { replacement.discard(top) }
  top.remove(records.draft)
}

pub fn commit(top: io.Folder, edit batch: Batch, take prepared: Prepared) {
  // No monthly file changes until the decision is on the disk.
  claim before Replacement.install(_, _) { io.Folder.rename(to: records.journal) returned _ }

  Prepared { group } = take prepared
  if group.earlier > 0 {
    kept = records.kept_journal(group.earlier)
    top.remove(kept, durable: false)
    file_details.make_hard_link_in(top, records.journal, kept)
    top.sync(records.folder)
  }

  top.rename(records.draft, records.journal)
  install(top, group.replacements)
  batch.exchanges.push(group)
}

// `applied` is the month's saved arrangement, which may have the batch's records already.
pub fn conclude(top: io.Folder, batch: Batch, take applied: Arrangement) {
  last = batch.exchanges.last() else return
  for group in batch.exchanges {
    applied.update(group.replacements.map(replacement => replacement.row), group.records_after)
  }

  records.save_arrangement(top, last.month, applied)

  // The journal goes last, and first stops counting on the others.
  if last.earlier > 0 { save_as_concluded(top, last.month) }
  remove_journals(top)
}

fn save_as_concluded(top: io.Folder, month: YearMonth) {
  records.save(top, records.journal, JournalFile { month, replacements: [] })
}

fn remove_journals(top: io.Folder) {
  records.remove_kept_journals(top)
  top.remove(records.journal)
}

pub fn recover(top: io.Folder) {
  // A draft is never installed.
  claim before Replacement.install(_, _) {
    last records.load<JournalFile>(_, name) returned some(_) and name == records.journal
  }

  if not top.exists(records.draft) and not top.exists(records.journal) { return }

  // The last run may have been killed before its decision was durable.
  top.sync(records.folder)
  if records.load<JournalFile>(top, records.journal) is some(file) {
    finish(top, file.into_entry())
  }

  discard(top)
}

// Returns the month of the exchange that's committed and unfinished, if there is one.
pub fn committed_month(top: io.Folder) -> YearMonth? {
  records.load<JournalFile>(top, records.journal)?.month
}

// Each step can be repeated.
fn finish(top: io.Folder, take entry: Entry) {
  match take entry {
    :group(last) => {
      applied = records.load_arrangement(top, last.month)
      install(top, last.replacements)
      conclude(top, Batch.ending_with(top, last), applied)
    }
    :older_exchange(month, replacements, whole_month) => {
      install(top, replacements)
      records.save_arrangement(top, month, whole_month)
      remove_journals(top)
    }
    :concluded(month) => {
      // The journals stay until the month's record is known to be sound, and to have its mark.
      records.save_arrangement(top, month, records.load_arrangement(top, month))
      remove_journals(top)
    }
  }
}

// Reads the batch's earlier exchanges from the journals that were kept.
fn Batch.ending_with(top: io.Folder, take last: GroupExchange) -> Batch {
  var batch = Batch.new()
  for number in 1..=last.earlier {
    name = records.kept_journal(number)
    kept = records.load<JournalFile>(top, name)
      else fail Problem { message: "{name} is missing; put it back" }
    batch.exchanges.push(kept.into_group())
  }

  batch.exchanges.push(last)
  batch
}

fn install(top: io.Folder, replacements: [Replacement]) {
  // An old version is only given up once the readings that leave it are known to be elsewhere.
  for replacement in replacements { replacement.check_new_version(top) }
  for replacement in replacements { replacement.install(top) }
}
