// Looks at the farm's files, and changes them as loggers, technicians and accidents do.
//
// A `name` is a path from the farm's folder, and a `path` is one from the folder above.
import file_details
import io
import system
import server/scenarios { main_host, read_file, remove_file, write_file }

pub const april = "2026-04"
pub const may = "2026-05"
pub const pair: List<Text> = ["A", "B"]
pub const book_file = "farm/.uncross/corrections.json"
pub const april_record = "farm/.uncross/2026-04.json"

// Makes file calls on the machine's disk, as another program would. None of them may fail.
pub fn on_disk<R>(calls: fn() -> R fails io.Error) -> R {
  main_host().run_function(() => calls() catch e { panic("{e}") })
}

// Returns these rows' files for the month.
pub fn files_in(month: Str, rows: [Text] = ["A", "B", "C"]) -> List<Text?> {
  rows.map(row => read_file("farm/{row}/{month}.csv"))
}

// Returns every file and folder in the farm, hidden or not, by its path from there.
pub fn names_in_farm() -> List<Text> {
  on_disk(() => io.walk("farm", _ => true)).map(entry => entry.name)
}

// A kill during a record's save can leave that save's temporary file, which is never read.
pub fn expect_nothing_left_over(has_zone: Bool = false) {
  hidden = names_in_farm().filter(name => name.contains("/.") or name.starts_with("."))
  kept = hidden.filter(name => not (name.starts_with(".uncross/") and name.ends_with(".saving~")))
  var wanted: List<Text> = [".uncross", ".uncross/corrections.json"]
  if has_zone { wanted.push(".uncross/has-corrections") }
  expect kept.sorted() == wanted
}

// Acts as a logger does, which opens its file for each reading, and starts it if it's missing or
// empty.
pub fn log(name: Str, line: Str) {
  on_disk(() => {
    path = system.any_path("farm/{name}")
    header = if (io.stat(path)?.size else 0) > 0 { "" } else { "time,wh\n" }
    file_details.append(path, header + line, 0o644)
  })
}

// Acts as a logger that keeps its file open, until `add_and_close`.
pub fn hold_open(name: Str) -> io.File {
  io.open_to_write(system.any_path("farm/{name}")) catch e { panic("{e}") }
}

pub fn add_and_close(take held: io.File, text: Str) {
  {
    if not text.is_empty() { held.add(text) }
    held.close()
  } catch e {
    panic("{e}")
  }
}

pub fn move(from: Str, to: Str) {
  on_disk(() => io.rename(system.any_path(from), system.any_path(to)))
}

pub fn make_link(name: Str, target: Str) {
  on_disk(() => file_details.make_symlink(system.any_path(target), system.any_path("farm/{name}")))
}

// Deletes one of the program's JSON files or empties it of its data, and returns what it held.
pub fn lose(name: Str, is_emptied: Bool) -> Text {
  was = read_file("farm/{name}") else panic("only a file that's there is lost")
  if is_emptied { write_file("farm/{name}", "\{}") } else { remove_file("farm/{name}") }
  was
}

// What may befall a file. A backup is written over it in place, or renamed over it.
pub type Harm =
  | loses_last_line
  | emptied
  | removed
  | emptied_and_removed
  | restored(is_renamed: Bool)
  | cut_within_line
  | header_altered

pub fn Harm.befall(self, path: Str, backup: Str = "") {
  match self {
    :loses_last_line => if read_file(path) is some(text) {
      write_file(path, text.trim_end().cut_last('\n').0 + "\n")
    }
    :emptied => write_file(path, "")
    :removed | :emptied_and_removed => {
      if self == :emptied_and_removed { write_file(path, "") }
      on_disk(() => io.remove(system.any_path(path)))
    }
    :restored(false) => write_file(path, backup)
    :restored(true) => {
      write_file("{path}.bak", backup)
      move("{path}.bak", path)
    }
    :cut_within_line => if read_file(path) is some(text) { write_file(path, text[..text.size - 2]) }
    :header_altered => if read_file(path) is some(text) {
      write_file(path, text.replace("wh", "WH"))
    }
  }
}

pub data Access { user: Int, group: Int, mode: Int }

pub fn set_access(name: Str, access: Access) {
  on_disk(() => {
    path = system.any_path("farm/{name}")
    file_details.chown(path, access.user, access.group)
    file_details.chmod(path, access.mode)
    io.sync(path)
  })
}

pub fn access_of(name: Str) -> Access? {
  found = try on_disk(() => file_details.metadata(system.any_path("farm/{name}"), false))
  Access { user: found.user, group: found.group, mode: found.mode }
}
