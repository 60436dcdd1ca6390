// Puts one monthly file's new version in place, in steps that can be repeated after a kill.
//
// The loggers don't take the farm's lock, so one may add to the old version at any moment. What it
// adds is copied to the new version before the rename. A hard link keeps the old version within
// reach until after the rename. If anything did arrive in between, the file is replaced once more
// in the same way, so that the late lines come before any that the logger has added since.
//
// A logger may repeat a line, so a version's contents can't tell which lines were copied to it.
// Those are noted beside it before its rename. Nor can they always tell which version the file is,
// since one may be the start of the other. The backup tells that, with marks for when it can't.
//
// An empty version is read as a missing one. But a logger may start it at any moment, so it's
// backed up and replaced like any other.
part replacement_marks

import file_details
import io
import tasks
import time { YearMonth }
import ./access
import ./copies { Telltale }
import ./exchange { Exchange, Rewrite }
import ./monthly
import ./open_lines
import ./problem { Problem }
import ./records
import ./seal { Seal }

// How long a writer gets to close a file. Giving up costs little until the exchange is committed.
const patience_before_commit = 200ms
const patience_after_commit = 5s

pub data Replacement {
  row: Text,
  month: YearMonth,
  before: Seal,
  after: Seal,
  is_spare: Bool,
  was_empty: Bool = false,
  old_telltale: Telltale? = none,
  new_telltale: Telltale? = none,
}

pub fn Replacement.of(planned: Exchange, rewrite: Rewrite) -> Replacement {
  Replacement {
    row: rewrite.row,
    month: planned.month,
    before: rewrite.before,
    after: Seal.of(rewrite.after[..rewrite.after.size - rewrite.ending]),
    is_spare: rewrite.is_spare,
    was_empty: rewrite.was_empty,
    old_telltale: planned.old_telltales.get(rewrite.row),
    new_telltale: planned.new_telltales.get(rewrite.row),
  }
}

// Equal readings, such as a night's zeros, can trade places without a byte changing.
pub fn Replacement.is_needed(self) -> Bool { @is_spare or @before != @after }

fn Replacement.target(self) -> Text { monthly.file_name(@row, @month) }

// The new version waits in the row's own folder, so that a lack of room or of permission there
// shows up before the exchange is committed.
fn Replacement.staged(self) -> Text { "{@row}/.{@month}.uncross-new" }

// Where each later version waits.
fn Replacement.next(self) -> Text { "{@row}/.{@month}.uncross-next" }

// Names a link to a version of the target. Number 0 is from before the exchange, and begins with
// `before`. Any later ones begin with `after`.
fn Replacement.backup(self, number: Int) -> Text { "{@row}/.{@month}.uncross-old{number}" }

// Names a note of the lines that were copied to a version from earlier ones, if there were any.
fn Replacement.note(self, number: Int) -> Text { "{@row}/.{@month}.uncross-copied{number}" }

// A version that isn't in place yet, and the hidden file that has it meanwhile.
data Waiting { number: Int, name: Text }

fn Replacement.first_version(self) -> Waiting { Waiting { number: 1, name: @staged() } }

// The version after the last that has a backup.
fn Replacement.later_version(self, top: io.Folder) -> Waiting {
  Waiting { number: @last_backup(top) + 1, name: @next() }
}

pub fn Replacement.stage(self, top: io.Folder, rewrite: Rewrite) {
  if not @is_needed() { return }
  model = monthly.file_name(rewrite.modeled_on, @month)
  access.stage(top, @target(), rewrite.after, at: @staged(), model: model)
  @link_backup(top, 0)
  @mark_as_waiting(top)
}

// Makes the old version durable, or fails if it couldn't be replaced now. Linux only tells a file's
// owner and root whether it's open, and only on a local disk. Otherwise it counts as closed only if
// its month is over, or if `assume_closed`.
pub fn Replacement.check(self, top: io.Folder, assume_closed: Bool) {
  is_trusted = assume_closed or monthly.is_over(@month, Clock.now())
  if not is_trusted and top.is_open_for_writing(@target()) is none {
    advice = "stop the loggers, and pass --assume-closed"
    fail Problem { message: "can't tell whether {@target()} is open for writing; {advice}" }
  }

  wait_until_closed(top, @target(), patience_before_commit)
  if read_version(top, @target()) is some(current) {
    if @before.added_in(current) is none {
      fail Problem { message: "{@target()} changed while it was being read; try again" }
    }

    // The rest of a half-written line would land on whichever reading comes last afterwards.
    if @is_needed() and not assume_closed and not current.ends_with("\n") {
      fail open_lines.unended(@target())
    }
  }

  // Loggers seldom sync. If a power cut took sealed lines away, that would look like an edit.
  top.sync(@target())
  top.sync(@row)
}

pub fn Replacement.discard(self, top: io.Folder) {
  @unmark_as_waiting(top)
  if not @is_needed() or not top.exists(@row) { return }
  top.remove(@staged())
  top.remove(@backup(0))
}

// Fails unless the new version is unharmed, whether it's waiting or has replaced the old one.
pub fn Replacement.check_new_version(self, top: io.Folder) {
  is_whole = match read_if_there(top, if @is_needed() { @staged() } else { @target() }) {
    some(contents) => Seal.of(contents.first_items(@after.size)) == @after
    none => @is_in_place(top)
  }

  if not is_whole { fail @lacks_readings() }
}

fn Replacement.lacks_readings(self) -> Problem {
  places = "neither {@staged()} nor {@target()}"
  Problem { message: "{places} has the corrected readings; put back the one that had them" }
}

// A spare file may have been given up, and its logger may have started another.
fn Replacement.is_in_place(self, top: io.Folder) -> Bool {
  current = read_version(top, @target()) else []
  if @is_target(top, @backup(0)) or @is_marked_as_old(top, current) { return false }
  copied = @copied_to_target(top)
  added = @after.added_in(current) else return @is_spare and copied.is_empty()
  if copied.is_empty() and @new_telltale is some(sign) { sign.check(@target(), current) }
  added.starts_with(copied)
}

// A note that's for a waiting version isn't the target's.
fn Replacement.copied_to_target(self, top: io.Folder) -> List<u8> {
  number = @target_number(top)
  if top.exists(@next()) and number > @last_backup(top) { [] } else { @copied_to(top, number) }
}

pub fn Replacement.install(self, top: io.Folder) {
  if not @is_needed() { return }

  // On a disk such as NFS, `rename_new` makes a link first, and a kill can leave both names.
  for waiting in [@staged(), @next()] {
    if @is_target(top, waiting) { top.remove(waiting) }
  }

  if top.exists(@staged()) { @put_in_place(top) }

  // An earlier run may have been killed between a rename and its sync.
  top.sync(@row)
  @remove_marks(top)

  // The first backup is removed first, so a later run never catches up from just some of them.
  if top.exists(@backup(0)) {
    @catch_up(top)
    if @is_spare and @is_unused(top) {
      @back_up_again(top)
      @give_up(top)
      @catch_up(top)
    }

    top.remove(@backup(0))
  }

  for number in reverse 1..=@last_backup(top) + 1 {
    remove_if_there(top, @note(number))
    remove_if_there(top, @backup(number))
  }

  top.sync(@row)
}

// Leaves what was there before the spare file was made. It isn't cut short in place, since its
// backup has to keep any line that's logged meanwhile.
fn Replacement.give_up(self, top: io.Folder) {
  if not @was_empty { return top.remove(@target()) }
  access.stage(top, @target(), "", at: @next(), model: @target())
  top.rename(@next(), @target())
}

// Makes a backup a second name for the target, or removes it if there's no target.
fn Replacement.link_backup(self, top: io.Folder, number: Int) {
  if @is_target(top, @backup(number)) { return }
  remove_if_there(top, @backup(number))
  if top.exists(@target()) {
    file_details.make_hard_link_in(top, @target(), @backup(number))
  }
}

fn Replacement.is_target(self, top: io.Folder, name: Str) -> Bool {
  top.stat(name) is some(file) and top.stat(@target()) is some(target) and file.is_same_file(target)
}

fn Replacement.last_backup(self, top: io.Folder) -> Int {
  var number = 0
  while top.exists(@backup(number + 1)) { number += 1 }
  number
}

fn Replacement.target_number(self, top: io.Folder) -> Int {
  last = @last_backup(top)
  if @is_target(top, @backup(last)) { last } else { last + 1 }
}

fn Replacement.back_up_again(self, top: io.Folder) {
  last = @last_backup(top)
  if not @is_target(top, @backup(last)) { @link_backup(top, last + 1) }
}

fn Replacement.put_in_place(self, top: io.Folder) {
  wait_until_closed(top, @target(), patience_after_commit)
  @check_first_backup(top)
  @link_backup(top, 0)
  if not top.exists(@backup(0)) {
    if @is_spare and top.stat(@staged())?.size == @after.size { return top.remove(@staged()) }

    // If the logger has made the file in the meantime, start again with that.
    top.rename_new(@staged(), @target()) catch io.Error { reason: :exists, .. } {
      @put_in_place(top)
    }

    return
  }

  @mark_as_due(top)
  @catch_up_staged(top)

  // The old version may have changed hands since the new one was staged, or been made by its
  // logger.
  access.update(top, @target(), at: @staged(), model: @backup(0))
  top.rename(@staged(), @target())
}

// Copies what has been logged to the old version so far to the first new one.
fn Replacement.catch_up_staged(self, top: io.Folder) {
  waiting = @first_version()
  if @logged_to(top, 0) is some(added) {
    if top.stat(waiting.name)?.size != @after.size or not added.is_empty() {
      @check_copied(top, waiting, added)
      @carry_over(top, waiting, added)
    }
  } else {
    // The old version is empty, so the new one keeps its ending. That's noted as if it were copied,
    // so that it gives way to the logger's own if the logger starts the old version after all.
    remove_if_there(top, @note(waiting.number))
    contents = top.read(waiting.name)
    ending = contents.slice(@after.size, contents.size) else fail @lacks_readings()
    @add_note(top, waiting, ending)
  }
}

// If the old version has lost its name, its backup may be all that's left of its last lines.
fn Replacement.check_first_backup(self, top: io.Folder) {
  if file_details.metadata_in(top, @backup(0))?.links != 1 { return }
  kept = top.read(@backup(0))
  added = @before.added_in(kept) else return
  if not added.is_empty() and not (read_version(top, @target()) else []).starts_with(kept) {
    fail @cut_short(@backup(0))
  }
}

// Lines that an earlier run copied to a waiting version may have been cut from the target since.
fn Replacement.check_copied(self, top: io.Folder, waiting: Waiting, logged: [u8]) {
  contents = top.read(waiting.name)
  copied = contents[min(@after.size, contents.size)..]
  if copied.strip_prefix(logged) is some(lost) and not lost.trim().is_empty() {
    fail @cut_short(waiting.name)
  }
}

fn Replacement.cut_short(self, keeper: Str) -> Problem {
  advice = "put them back, or remove them there too"
  Problem { message: "{@target()} has lost lines that only {keeper} still has; {advice}" }
}

// Adds these lines to a waiting version. Starts from the sealed size, in case an earlier run got
// part of the way, or the file has an ending that its logger's own replaces.
fn Replacement.carry_over(self, top: io.Folder, waiting: Waiting, added: [u8]) {
  remove_if_there(top, @note(waiting.number))
  file = top.open_to_write(waiting.name, create: false, durable: false)
  file.resize(@after.size)
  file.write_at(@after.size, added)
  file.close()
  @add_note(top, waiting, added)
}

fn Replacement.add_note(self, top: io.Folder, waiting: Waiting, copied: [u8]) {
  top.stage(waiting.name, copied, at: @note(waiting.number), durable: false)

  // These are synced together, since anything that's logged meanwhile costs another round.
  top.sync_all([waiting.name, @note(waiting.number), @row])
}

// Whether the logger has left a spare file alone.
fn Replacement.is_unused(self, top: io.Folder) -> Bool {
  read_if_there(top, @target()) is some(current)
    and Seal.of(current) == @after
    and top.is_open_for_writing(@target()) != true
}

// Replaces the target until it has all that was logged to its earlier versions, in order.
fn Replacement.catch_up(self, top: io.Folder) {
  deadline = Clock.monotonic() + patience_after_commit
  loop {
    // A version that never got its rename takes its note with it.
    if top.exists(@next()) {
      abandoned = @later_version(top)
      @check_copied(top, abandoned, @logged_before(top, abandoned.number))
      top.remove(@note(abandoned.number))
      top.remove(abandoned.name)
    }

    if not @is_behind(top) { return }
    if Clock.monotonic() >= deadline { fail Problem { message: "{@target()} keeps changing" } }
    @replace_again(top)
  }
}

fn Replacement.is_behind(self, top: io.Folder) -> Bool {
  number = @target_number(top)
  wanted = @logged_before(top, number)
  if wanted.is_empty() { return false }
  current = read_version(top, @target()) else return true
  if @after.added_in(current) is none { fail edited(@target()) }
  wanted.size > @copied_to(top, number).size
}

// This also brings back a spare file that has turned out to be in use, unless its logger has made
// it again.
fn Replacement.replace_again(self, top: io.Folder) {
  @back_up_again(top)
  waiting = @later_version(top)

  // This fails unless a new version has a backup, so the newest backup is never the old version's.
  sealed = @sealed_part(top)
  newest = @backup(waiting.number - 1)
  access.stage(top, @target(), sealed, at: waiting.name, model: newest)
  @carry_over(top, waiting, @logged_before(top, waiting.number))
  if @is_target(top, newest) {
    top.rename(waiting.name, @target())
  } else {
    top.rename_new(waiting.name, @target()) catch io.Error { reason: :exists, .. } {}
  }
}

// Returns the bytes that `after` seals, from the newest backup that isn't empty.
fn Replacement.sealed_part(self, top: io.Folder) -> List<u8> {
  for number in reverse 1..=@last_backup(top) {
    contents = read_version(top, @backup(number)) else continue
    if @after.added_in(contents) is none { fail edited(@backup(number)) }
    return copy contents[..@after.size]
  }

  fail Problem {
    message: "{@target()} is missing, and {@backup(0)} has readings for it; put it back",
  }
}

// Returns all that was logged to the versions before this one.
fn Replacement.logged_before(self, top: io.Folder, version: Int) -> List<u8> {
  var logged = List<u8>()
  for number in 0..version {
    wait_until_closed(top, @backup(number), patience_after_commit)
    if @logged_to(top, number) is some(lines) { logged.append(lines) }
  }

  logged
}

// Returns what the logger itself added to a version, or none if that's empty or has no backup.
fn Replacement.logged_to(self, top: io.Folder, number: Int) -> List<u8>? {
  contents = try read_version(top, @backup(number))
  name = if @is_target(top, @backup(number)) { @target() } else { @backup(number) }
  sealed = if number == 0 { @before } else { @after }
  added = sealed.added_in(contents) else fail edited(name)
  copied = @copied_to(top, number)
  logged = added.strip_prefix(copied) else fail edited(name)

  // Once an original's lines were carried over, nothing could tell them from a logger's.
  telltale = if number == 0 { @old_telltale } else { @new_telltale }
  if copied.is_empty() and telltale is some(sign) { sign.check(name, contents) }

  // A power cut mustn't take these from the backup once they've been copied.
  if not logged.is_empty() { top.sync(@backup(number)) }
  copy logged
}

fn Replacement.copied_to(self, top: io.Folder, number: Int) -> List<u8> {
  read_if_there(top, @note(number)) else []
}

fn edited(name: Str) -> Problem {
  Problem { message: "{name} was edited meanwhile; undo that edit, or move the file elsewhere" }
}

fn read_if_there(top: io.Folder, name: Str) -> List<u8>? {
  top.read(name) catch io.Error { reason: :missing, .. } { return none }
}

// Returns none if this version of a monthly file is missing or empty.
fn read_version(top: io.Folder, name: Str) -> List<u8>? {
  contents = try read_if_there(top, name)
  if contents.is_empty() { none } else { contents }
}

// This saves the sync that `remove` makes even for a missing file.
fn remove_if_there(top: io.Folder, name: Str) {
  if top.exists(name) { top.remove(name) }
}

// A writer that kept the old version open would go on adding to a file that nobody can see.
fn wait_until_closed(top: io.Folder, name: Str, patience: Duration) {
  deadline = Clock.monotonic() + patience
  while top.is_open_for_writing(name) == true {
    if Clock.monotonic() >= deadline or tasks.sleep(20ms) is not :woke {
      fail Problem { message: "another program has {name} open for writing" }
    }
  }
}
