// The files that this program keeps for itself, in the farm's folder.
import io
import json { Json }
import time { YearMonth }
import ./problem { Problem }

pub const folder = ".uncross"
pub const book = ".uncross/corrections.json"
pub const draft = ".uncross/draft.json"
pub const journal = ".uncross/exchange.json"

pub fn arrangement(month: YearMonth) -> Text { "{folder}/{month}.json" }

// Returns none only if the file is missing.
pub fn load<T: Json + Owned>(top: io.Folder, name: Str) -> T? {
  saved = top.read(name) catch io.Error { reason: :missing, .. } { return none }
  json.decode_saved<T>(saved) catch e { fail Problem { message: "{name} is damaged: {e}" } }
}

pub fn save<T: Json>(top: io.Folder, name: Str, value: T) {
  top.make_folders(folder)
  top.save(name, json.pretty(json.encode(value)) + "\n")
}
