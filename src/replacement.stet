// Puts one monthly file's new version in place, in steps that can be repeated after a kill.
//
// The loggers don't take the farm's lock, so one may add to the old version at any moment. What it
// adds is copied to the new version before the rename. A hard link keeps the old version within
// reach until after the rename. If anything did arrive in between, the file is replaced once more
// in the same way, so that the late lines come before any that the logger has added since.
import file_details
import io
import tasks
import time { YearMonth }
import ./exchange { Rewrite }
import ./monthly
import ./problem { Problem }
import ./seal { Seal }

// How long a writer gets to close a file. Giving up costs little until the exchange is committed.
const patience_before_commit = 200ms
const patience_after_commit = 5s

pub data Replacement { row: Text, month: YearMonth, before: Seal, after: Seal, is_spare: Bool }

pub fn Replacement.of(month: YearMonth, rewrite: Rewrite) -> Replacement {
  Replacement {
    row: rewrite.row,
    month,
    before: rewrite.before,
    after: Seal.of(rewrite.after[..rewrite.after.size - rewrite.ending]),
    is_spare: rewrite.is_spare,
  }
}

// Equal readings, such as a night's zeros, can trade places without a byte changing.
pub fn Replacement.is_needed(self) -> Bool { @is_spare or @before != @after }

fn Replacement.target(self) -> Text { monthly.file_name(@row, @month) }

// The new version waits in the row's own folder, so that a lack of room or of permission there
// shows up before the exchange is committed.
fn Replacement.staged(self) -> Text { "{@row}/.{@month}.uncross-new" }

fn Replacement.returning(self) -> Text { "{@row}/.{@month}.uncross-back" }

// Names a link to a version of the target. Number 0 is from before the exchange, and begins with
// `before`. Any later ones begin with `after`.
fn Replacement.backup(self, number: Int) -> Text { "{@row}/.{@month}.uncross-old{number}" }

pub fn Replacement.stage(self, top: io.Folder, rewrite: Rewrite) {
  if not @is_needed() { return }
  top.stage(monthly.file_name(rewrite.modeled_on, @month), rewrite.after, at: @staged())
  @link_backup(top, 0)
}

// Makes the old version durable, or fails if it couldn't be replaced now. Linux only tells a file's
// owner and root whether it's open, and only on a local disk. Otherwise it counts as closed only if
// `assume_closed`.
pub fn Replacement.check(self, top: io.Folder, assume_closed: Bool) {
  if not assume_closed and top.is_open_for_writing(@target()) is none {
    advice = "stop the loggers, and pass --assume-closed"
    fail Problem { message: "can't tell whether {@target()} is open for writing; {advice}" }
  }

  wait_until_closed(top, @target(), patience_before_commit)
  if read_if_there(top, @target()) is some(current) and @before.added_in(current) is none {
    fail Problem { message: "{@target()} changed while it was being read; try again" }
  }

  // Loggers seldom sync. If a power cut took sealed lines away, that would look like an edit.
  top.sync(@target())
  top.sync(@row)
}

pub fn Replacement.discard(self, top: io.Folder) {
  if not top.exists(@row) { return }
  top.remove(@staged())
  top.remove(@backup(0))
}

// Fails unless the new version is waiting unharmed, or has already replaced the old one.
pub fn Replacement.check_new_version(self, top: io.Folder) {
  is_whole = match read_if_there(top, @staged()) {
    some(contents) => Seal.of(contents.first_items(@after.size)) == @after
    none => not @is_old_version(read_if_there(top, @target()))
  }

  if not is_whole {
    places = "neither {@staged()} nor {@target()}"
    fail Problem { message: "{places} has the corrected readings; put back the one that had them" }
  }
}

// One version may be the start of the other, and then the longer one that fits decides.
fn Replacement.is_old_version(self, current: [u8]?) -> Bool {
  contents = current else return not @is_spare
  @before.added_in(contents) is not none
    and (@before.size > @after.size or @after.added_in(contents) is none)
}

pub fn Replacement.install(self, top: io.Folder) {
  if top.exists(@staged()) { @put_in_place(top) }

  // An earlier run may have been killed between a rename and its sync.
  top.sync(@row)
  @catch_up(top)
  if @is_spare and @is_unused(top) {
    @back_up_again(top)
    top.remove(@target())
    @catch_up(top)
  }

  if @is_spare { top.remove(@returning()) }
  for number in reverse 0..=@last_backup(top) { top.remove(@backup(number)) }
  top.sync(@row)
}

// Makes a backup a second name for the target, or removes it if there's no target.
fn Replacement.link_backup(self, top: io.Folder, number: Int) {
  if @is_target(top, @backup(number)) { return }
  if top.exists(@backup(number)) { top.remove(@backup(number)) }
  if top.exists(@target()) {
    file_details.make_hard_link_in(top, @target(), @backup(number))
  }
}

fn Replacement.is_target(self, top: io.Folder, name: Str) -> Bool {
  top.stat(name) is some(file) and top.stat(@target()) is some(target) and file.is_same_file(target)
}

fn Replacement.last_backup(self, top: io.Folder) -> Int {
  var number = 0
  while top.exists(@backup(number + 1)) { number += 1 }
  number
}

fn Replacement.back_up_again(self, top: io.Folder) {
  last = @last_backup(top)
  if not @is_target(top, @backup(last)) { @link_backup(top, last + 1) }
}

fn Replacement.put_in_place(self, top: io.Folder) {
  wait_until_closed(top, @target(), patience_after_commit)
  @link_backup(top, 0)
  current = read_if_there(top, @backup(0)) else {
    // If the logger has made the file in the meantime, start again with that.
    top.rename_new(@staged(), @target()) catch io.Error { reason: :exists, .. } {
      @put_in_place(top)
    }

    return
  }

  added = @before.added_in(current) else fail edited(@target())
  if top.stat(@staged())?.size != @after.size or not added.is_empty() { @carry_over(top, added) }
  @take_over_permissions(top)
  top.rename(@staged(), @target())
}

// The old version may have changed hands since the new one was staged, or been made by its logger.
fn Replacement.take_over_permissions(self, top: io.Folder) {
  if access_to(top, @backup(0)) == access_to(top, @staged()) { return }
  _ = file_details.copy_permissions(top.open(@backup(0)), top.open(@staged()))
  top.sync(@staged())
}

fn access_to(top: io.Folder, name: Str) -> (Int, Int, Int)? {
  file_details.metadata_in(top, name).map(file => (file.user, file.group, file.mode))
}

// Starts from the sealed size, in case an earlier run got part of the way, or the staged file has
// an ending that its logger's own replaces.
fn Replacement.carry_over(self, top: io.Folder, added: [u8]) {
  file = top.open_to_write(@staged(), create: false)
  file.resize(@after.size)
  file.write_at(@after.size, added)
  file.sync()
  file.close()
}

// Whether the logger has left a spare file alone.
fn Replacement.is_unused(self, top: io.Folder) -> Bool {
  read_if_there(top, @target()) is some(current)
    and Seal.of(current) == @after
    and top.is_open_for_writing(@target()) != true
}

// Replaces the target until it has all that was added to its earlier versions, in order.
fn Replacement.catch_up(self, top: io.Folder) {
  deadline = Clock.monotonic() + patience_after_commit
  while @is_behind(top) {
    if Clock.monotonic() >= deadline { fail Problem { message: "{@target()} keeps changing" } }
    @back_up_again(top)
    newest = @backup(max(@last_backup(top), 1))
    base = read_if_there(top, newest) else fail Problem {
      message: "{@target()} is missing, and {@backup(0)} has readings for it; put it back",
    }

    if @after.added_in(base) is none { fail edited(newest) }
    contents = concat([base[..@after.size], @added_to_backups(top)])
    if @is_target(top, newest) {
      top.save(@target(), contents)
    } else {
      @bring_back(top, newest, contents)
    }
  }
}

// Puts back a spare file that has turned out to be in use, unless its logger has made it again. It
// has the owner and permissions of `model` from the start, since a kill could come at any point.
fn Replacement.bring_back(self, top: io.Folder, model: Str, contents: [u8]) {
  top.remove(@returning())
  top.stage(model, contents, at: @returning())
  top.rename_new(@returning(), @target()) catch io.Error { reason: :exists, .. } {}
}

fn Replacement.is_behind(self, top: io.Folder) -> Bool {
  wanted = @added_to_backups(top)
  if wanted.is_empty() { return false }
  current = read_if_there(top, @target()) else return true
  not (@after.added_in(current) else fail edited(@target())).starts_with(wanted)
}

fn Replacement.added_to_backups(self, top: io.Folder) -> List<u8> {
  var added = List<u8>()
  for number in 0..=@last_backup(top) {
    name = @backup(number)
    wait_until_closed(top, name, patience_after_commit)
    contents = read_if_there(top, name) else continue
    sealed = if number == 0 { @before } else { @after }
    added = joined(added, sealed.added_in(contents) else fail edited(name))
  }

  added
}

// Joins what was added to two versions in turn. The later one begins with any lines of the earlier
// one's that were copied to it.
fn joined(earlier: [u8], later: [u8]) -> List<u8> {
  var copied = 0
  for at in 0..min(earlier.size, later.size) {
    if earlier[at] != later[at] { break }
    if ends_line(earlier, at + 1) and ends_line(later, at + 1) { copied = at + 1 }
  }

  concat([earlier, later[copied..]])
}

// A logger writes its line breaks either after its lines or before them.
fn ends_line(added: [u8], at: Int) -> Bool {
  if added.ends_with("\n") { return added[at - 1] == '\n' }
  at == added.size or (added[at] is '\r' | '\n' and added[at - 1] is not '\r' | '\n')
}

expect joined("", "1\n") == "1\n".bytes
expect joined("10\n11\n", "10\n12\n") == "10\n11\n12\n".bytes
expect joined("\r\n10\r\n11", "\r\n10\r\n112") == "\r\n10\r\n11\r\n112".bytes
expect joined("\n10\n11", "\n10") == "\n10\n11".bytes

fn edited(name: Str) -> Problem {
  Problem { message: "{name} was edited meanwhile; undo that edit, or move the file elsewhere" }
}

fn read_if_there(top: io.Folder, name: Str) -> List<u8>? {
  top.read(name) catch io.Error { reason: :missing, .. } { return none }
}

// A writer that kept the old version open would go on adding to a file that nobody can see.
fn wait_until_closed(top: io.Folder, name: Str, patience: Duration) {
  deadline = Clock.monotonic() + patience
  while top.is_open_for_writing(name) == true {
    if Clock.monotonic() >= deadline or tasks.sleep(20ms) is not :woke {
      fail Problem { message: "another program has {name} open for writing" }
    }
  }
}
