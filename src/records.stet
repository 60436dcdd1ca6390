// The files that this program keeps for itself, in the farm's folder.
//
// A mark is an empty file which shows that another should be there, so that its loss is noticed.
// It's made after that file and removed before it, so a kill can't leave a mark on its own.
import io
import json { Json }
import time { YearMonth }
import ./access
import ./arrangement { Arrangement }
import ./problem { Problem }

pub const folder = ".uncross"
pub const book = ".uncross/corrections.json"
pub const book_mark = ".uncross/has-corrections"  // or a zone
pub const draft = ".uncross/draft.json"
pub const journal = ".uncross/exchange.json"
const saving = ".uncross/.record.saving~"

fn month_record(month: YearMonth) -> Text { "{folder}/{month}.json" }

// It doesn't start with the month, so that archiving `2026-04*` doesn't take it with the record.
pub fn month_mark(month: YearMonth) -> Text { "{folder}/corrected-{month}" }

// An earlier group's journal, which is kept until its month's record has been saved.
pub fn kept_journal(number: Int) -> Text { "{folder}/exchange-{number}.json" }

pub fn remove_kept_journals(top: io.Folder) {
  var last = 0
  while top.exists(kept_journal(last + 1)) { last += 1 }
  for number in reverse 1..=last { top.remove(kept_journal(number)) }
}

// Returns the months that have a record or a mark, in order.
pub fn corrected_months(top: io.Folder) -> List<YearMonth> {
  names = top.list_names(folder) catch io.Error { reason: :missing, .. } { return [] }
  months = names.filter_map(name => {
    YearMonth.parse(try (name.strip_suffix(".json") else name.strip_prefix("corrected-")))
  })

  Set.of(months).keys().sorted_by(month => month.first_day())
}

pub fn add_mark(top: io.Folder, mark: Str) {
  // An earlier run may have been stopped before the mark, or the file that it's for, was durable.
  top.sync(folder)
  if not top.exists(mark) { top.save(mark, "") }
}

// Returns none only if the file is missing.
pub fn load<T: Json + Owned>(top: io.Folder, name: Str) -> T? {
  saved = top.read(name) catch io.Error { reason: :missing, .. } { return none }
  json.decode_saved<T>(saved) catch e { fail Problem { message: "{name} is damaged: {e}" } }
}

pub fn save<T: Json>(top: io.Folder, name: Str, value: T) {
  top.make_folders(folder)
  contents = json.pretty(json.encode(value)) + "\n"
  if not top.exists(name) { return top.save(name, contents) }

  // As in any save, a file that this user may not write isn't replaced.
  top.open_to_write(name, create: false, durable: false).close()
  top.remove(saving, durable: false)
  access.stage(top, name, contents, at: saving, model: name)
  top.rename(saving, name)
}

pub fn load_arrangement(top: io.Folder, month: YearMonth) -> Arrangement {
  name = month_record(month)
  applied = load<Arrangement>(top, name) else {
    if not top.exists(month_mark(month)) { return Arrangement {} }
    fail Problem { message: "{month} was corrected, and {name} is now missing; put it back" }
  }

  // A record is removed once it's empty, and never saved that way.
  if applied.records.is_empty() { fail Problem { message: "{name} was emptied; put it back" } }
  if not applied.is_consistent() {
    fail Problem { message: "{name} is damaged: it doesn't have each reading just once" }
  }

  applied
}

pub fn save_arrangement(top: io.Folder, month: YearMonth, applied: Arrangement) {
  if applied.records.is_empty() {
    top.remove(month_mark(month))
    top.remove(month_record(month))
  } else {
    save(top, month_record(month), applied)
    add_mark(top, month_mark(month))
  }
}
