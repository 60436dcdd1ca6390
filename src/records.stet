// The files that this program keeps for itself, in the farm's folder.
//
// A mark is an empty file which shows that another should be there, so that its loss is noticed.
// It's made after that file and removed before it, so a kill can't leave a mark on its own.
import io
import json { Json }
import time { YearMonth }
import ./problem { Problem }

pub const folder = ".uncross"
pub const book = ".uncross/corrections.json"
pub const book_mark = ".uncross/has-corrections"  // or a zone
pub const draft = ".uncross/draft.json"
pub const journal = ".uncross/exchange.json"

pub fn arrangement(month: YearMonth) -> Text { "{folder}/{month}.json" }

// It doesn't start with the month, so that archiving `2026-04*` doesn't take it with the record.
pub fn month_mark(month: YearMonth) -> Text { "{folder}/corrected-{month}" }

// Returns the months that have a record or a mark, in order.
pub fn corrected_months(top: io.Folder) -> List<YearMonth> {
  names = top.list_names(folder) catch io.Error { reason: :missing, .. } { return [] }
  months = names.filter_map(name => {
    YearMonth.parse(try (name.strip_suffix(".json") else name.strip_prefix("corrected-")))
  })

  Set.of(months).keys().sorted_by(month => month.first_day())
}

pub fn add_mark(top: io.Folder, mark: Str) {
  // An earlier run may have been stopped before the mark, or the file that it's for, was durable.
  top.sync(folder)
  if not top.exists(mark) { top.save(mark, "") }
}

// Returns none only if the file is missing.
pub fn load<T: Json + Owned>(top: io.Folder, name: Str) -> T? {
  saved = top.read(name) catch io.Error { reason: :missing, .. } { return none }
  json.decode_saved<T>(saved) catch e { fail Problem { message: "{name} is damaged: {e}" } }
}

pub fn save<T: Json>(top: io.Folder, name: Str, value: T) {
  top.make_folders(folder)
  top.save(name, json.pretty(json.encode(value)) + "\n")
}
