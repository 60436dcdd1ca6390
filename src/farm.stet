// A farm's folder: a folder for each row, and this program's own records.
import io
import time { YearMonth }
import ./arrangement { Arrangement }
import ./corrections { Book }
import ./exchange { Exchange }
import ./journal { Batch }
import ./monthly
import ./open_lines
import ./problem { Problem }
import ./records
import ./wiring { Span }

// Other runs wait for as long as this is held.
pub type Farm {
  folder: io.Folder,
  lock: io.Lock,
  pub readonly rows: List<Text>,
  pub readonly symbolic_links: List<Text>,  // these may be meant as rows, but aren't followed
}

// First finishes or discards any exchange that was interrupted, so no command sees half of one.
pub fn Farm.open(path: Path) -> Farm {
  claim if succeeds { journal.recover returned _ }

  folder = io.Folder.open_to_edit(path)
  lock = folder.lock()
  journal.recover(folder) catch e { fail unfinished("{e}") }
  Farm.survey(folder, lock)
}

// A committed exchange that couldn't be finished. Its month may be half changed.
pub type Stuck { month: YearMonth, problem: Problem }

// Like `open`, but gets past a stuck exchange, since a report changes nothing and may not need its
// month. Call `Stuck.check_outside` before reading any monthly file.
pub fn Farm.open_for_report(path: Path) -> (Farm, Stuck?) {
  folder = io.Folder.open_to_edit(path)
  lock = folder.lock()
  var stuck: Stuck? = none
  journal.recover(folder) catch e {
    reason = unfinished("{e}")
    month = journal.committed_month(folder) catch _ { fail reason }
    stuck = Stuck { month: month else fail reason, problem: reason }
  }

  (Farm.survey(folder, lock), stuck)
}

// Fails if the exchange's month may hold any of these times, and otherwise just names the problem.
pub fn Stuck.check_outside(self, span: Span) {
  if monthly.may_hold(@month, span) { fail @problem }
  problem.warn(@problem.message)
}

// Finds the rows, and fails if there are none or the corrections have been lost.
fn Farm.survey(take folder: io.Folder, take lock: io.Lock) -> Farm {
  entries = folder.list()
  symbolic_links = entries.filter(entry => is_visible_link(entry)).map(entry => entry.name)
  rows = entries.filter(entry => is_row(entry)).map(entry => entry.name)
  if rows.is_empty() {
    fail Problem { message: "{folder.name} has no folders for rows" }
  }

  site = Farm { folder, lock, rows, symbolic_links }
  if site.needs_book() and site.book() == Book {} {
    fail Problem { message: "{records.book} is missing or emptied; put it back" }
  }

  site
}

// Even a book whose corrections were all withdrawn differs from none, by its last number.
fn Farm.needs_book(self) -> Bool {
  @folder.exists(records.book_mark) or not records.corrected_months(@folder).is_empty()
}

fn is_row(entry: io.Entry) -> Bool {
  entry.stat.kind is :folder and not entry.name.starts_with(".") and entry.name != "lost+found"
}

fn is_visible_link(entry: io.Entry) -> Bool {
  entry.stat.kind is :link and not entry.name.starts_with(".")
}

pub fn Farm.book(self) -> Book { records.load<Book>(@folder, records.book) else Book {} }

// Every change to the corrections goes through here, so a book with a clash is never saved.
pub fn Farm.change_book<E>(self, change: fn(edit Book) fails E) {
  claim before Farm.save_book(_, saved) { Book.wiring(saved) returned _ }

  var book = @book()
  change(edit book)
  _ = book.wiring() catch e { fail Problem { message: "refused: {e}" } }
  @save_book(book)
}

// Totals follow the corrections before any month is corrected, so the book has a mark of its own.
fn Farm.save_book(self, book: Book) {
  records.save(@folder, records.book, book)
  if book.has_anything_to_lose() {
    records.add_mark(@folder, records.book_mark)
  } else {
    @folder.remove(records.book_mark)
  }
}

pub fn Farm.check_row(self, row: Str) {
  if not @rows.has(row) {
    fail Problem { message: "the farm has no row named \"{row}\"" }
  }
}

// Returns the months for which any row has a file that isn't empty, in order.
pub fn Farm.months(self) -> List<YearMonth> {
  var months = Set<YearMonth>()
  for row in @rows {
    for name in @folder.list_names(row) {
      month = monthly.month_of(name) else continue
      if not months.has(month) and not @has_empty_file(row, month) { months.add(month) }
    }
  }

  months.keys().sorted_by(month => month.first_day())
}

// Returns the corrected months whose files are all missing or empty, in order.
pub fn Farm.archived_months(self) -> List<YearMonth> {
  present = @months()
  records.corrected_months(@folder).filter(month => not present.has(month))
}

// Returns none if the row's file for the month is missing or empty.
pub fn Farm.read(self, row: Str, month: YearMonth) -> List<u8>? {
  contents = @folder.read(monthly.file_name(row, month)) catch e {
    if e.reason is :missing or (e.reason is :denied and @has_empty_file(row, month)) { return none }
    fail e
  }

  if contents.is_empty() { none } else { contents }
}

// A logger may leave its file with no bytes at all while its inverter is offline.
pub fn Farm.has_empty_file(self, row: Str, month: YearMonth) -> Bool {
  @folder.stat(monthly.file_name(row, month)) is some(file)
    and file.kind is :file
    and file.size == 0
}

pub fn Farm.arrangement(self, month: YearMonth) -> Arrangement {
  var applied = records.load_arrangement(@folder, month)
  _ = @settle_open_lines(edit applied, month)
  applied
}

// Like `arrangement`, but saves what has changed, so that exchanges can build on it.
pub fn Farm.settle_arrangement(self, month: YearMonth) -> Arrangement {
  var applied = records.load_arrangement(@folder, month)
  if @settle_open_lines(edit applied, month) { records.save_arrangement(@folder, month, applied) }
  applied
}

// A file that can't be read is reported when its own turn comes, and holds up no others.
fn Farm.settle_open_lines(self, edit applied: Arrangement, month: YearMonth) -> Bool {
  open_lines.settle(edit applied, row => @read(row, month) catch _ { none })
}

// Adds any mark that has been lost, or that an older build didn't make.
pub fn Farm.add_marks(self) {
  if @book().has_anything_to_lose() { records.add_mark(@folder, records.book_mark) }
  for month in records.corrected_months(@folder) {
    records.add_mark(@folder, records.month_mark(month))
  }
}

// Makes the exchange, or returns why it was left with nothing changed. If this fails, or the batch
// isn't concluded, the exchange is finished or discarded when the farm is next opened.
pub fn Farm.carry_out(
  self,
  edit batch: Batch,
  planned: Exchange,
  applied: Arrangement,
  assume_closed: Bool,
) -> Problem? {
  prepared = journal.prepare(@folder, batch, planned, applied, assume_closed) catch e {
    journal.discard(@folder)
    return Problem { message: "{e}" }
  }

  journal.commit(@folder, edit batch, prepared) catch e { fail unfinished("{e}") }
  none
}

pub fn Farm.conclude(self, batch: Batch, take applied: Arrangement) {
  journal.conclude(@folder, batch, applied) catch e { fail unfinished("{e}") }
}

fn unfinished(reason: Str) -> Problem {
  Problem { message: "an exchange is unfinished, and the next command will try again: {reason}" }
}
