// The versions of a monthly file that's being replaced: their names, and which one is in place.
//
// Version 0 is from before the exchange, and begins with `before`. Later ones begin with `after`.
// Contents can't always tell which version the target is, since one may be the start of the other.
// Its backups tell that, with marks for when they can't.
//
// An empty version is read as a missing one. But a logger may start it at any moment, so it's
// backed up and replaced like any other.
part of replacement

fn Replacement.target(self) -> Text { monthly.file_name(@row, @month) }

// The new version waits in the row's own folder, so that a lack of room or of permission there
// shows up before the exchange is committed.
fn Replacement.staged(self) -> Text { "{@row}/.{@month}.uncross-new" }

// Where each later version waits.
fn Replacement.next(self) -> Text { "{@row}/.{@month}.uncross-next" }

// Names a hard link to a version, which keeps it within reach once it's been replaced.
fn Replacement.backup(self, number: Int) -> Text { "{@row}/.{@month}.uncross-old{number}" }

// Names a note of the lines that were copied to a version from earlier ones, if there were any.
fn Replacement.note(self, number: Int) -> Text { "{@row}/.{@month}.uncross-copied{number}" }

// A version that isn't in place yet, and the hidden file that has it meanwhile.
data Waiting { number: Int, name: Text }

fn Replacement.first_version(self) -> Waiting { Waiting { number: 1, name: @staged() } }

// The version after the last that has a backup.
fn Replacement.later_version(self, top: io.Folder) -> Waiting {
  Waiting { number: @last_backup(top) + 1, name: @next() }
}

// Makes a backup a second name for the target, or removes it if there's no target.
fn Replacement.link_backup(self, top: io.Folder, number: Int) {
  if @is_target(top, @backup(number)) { return }
  remove_if_there(top, @backup(number))
  if top.exists(@target()) {
    file_details.make_hard_link_in(top, @target(), @backup(number))
  }
}

// Gives the version that's in place a backup, unless it has one.
fn Replacement.back_up_again(self, top: io.Folder) {
  last = @last_backup(top)
  if not @is_target(top, @backup(last)) { @link_backup(top, last + 1) }
}

fn Replacement.is_target(self, top: io.Folder, name: Str) -> Bool {
  top.stat(name) is some(file) and top.stat(@target()) is some(target) and file.is_same_file(target)
}

fn Replacement.last_backup(self, top: io.Folder) -> Int {
  var number = 0
  while top.exists(@backup(number + 1)) { number += 1 }
  number
}

// The number of the version that's in place, which may have no backup yet.
fn Replacement.target_number(self, top: io.Folder) -> Int {
  last = @last_backup(top)
  if @is_target(top, @backup(last)) { last } else { last + 1 }
}

// A spare file may have been given up, and its logger may have started another.
fn Replacement.is_in_place(self, top: io.Folder) -> Bool {
  current = read_version(top, @target()) else []
  if @is_target(top, @backup(0)) or @is_marked_as_old(top, current) { return false }
  copied = @copied_to_target(top)
  added = @after.added_in(current) else return @is_spare and copied.is_empty()
  if copied.is_empty() and @new_telltale is some(sign) { sign.check(@target(), current) }
  added.starts_with(copied)
}

// Returns none if this version of a monthly file is missing or empty.
fn read_version(top: io.Folder, name: Str) -> List<u8>? {
  contents = try read_if_there(top, name)
  if contents.is_empty() { none } else { contents }
}
