// Puts one monthly file's new version in place, in steps that can be repeated after a kill.
//
// The file is the target. This shows which version it is after each step, and which files are then
// beside it, as `.YYYY-MM.uncross-NAME`. `new` and `next` are waiting versions, `oldN` is version
// N's backup, and `copiedN` notes the lines that were copied to version N, if there were any.
//
//     Step                             Target   Hidden files                     Marks, if needed
//     stage                            0        new old0                         waiting
//     put_in_place, before its rename  0        new old0 copied1                 waiting due
//     put_in_place, after it           1        old0 copied1                     waiting due
//     remove_marks                     1        old0 copied1
//     catch_up, before a rename        1        next old0 old1 copied1 copied2
//     catch_up, after it               2        old0 old1 copied1 copied2
//     give_up, for a spare file        gone     old0 old1
//     the end of install               the same none (old0 goes first)
//
// `catch_up` only renames if lines reached an earlier version too late, and repeats until none did.
// A file that's missing at first has no version 0, and so no `old0`. A spare file that stood in for
// an empty one is given up for another empty one, which waits as `next`.
part replacement_late_lines, replacement_marks, replacement_versions

import file_details
import io
import tasks
import time { YearMonth }
import ./access
import ./copies { Telltale }
import ./exchange { Exchange, Rewrite }
import ./monthly
import ./open_lines
import ./problem { Problem }
import ./records
import ./seal { Seal }

// How long a writer gets to close a file. Giving up costs little until the exchange is committed.
const patience_before_commit = 200ms
const patience_after_commit = 5s

pub data Replacement {
  row: Text,
  month: YearMonth,
  before: Seal,
  after: Seal,
  is_spare: Bool,
  was_empty: Bool = false,
  old_telltale: Telltale? = none,
  new_telltale: Telltale? = none,
}

pub fn Replacement.of(planned: Exchange, rewrite: Rewrite) -> Replacement {
  Replacement {
    row: rewrite.row,
    month: planned.month,
    before: rewrite.before,
    after: Seal.of(rewrite.after[..rewrite.after.size - rewrite.ending]),
    is_spare: rewrite.is_spare,
    was_empty: rewrite.was_empty,
    old_telltale: planned.old_telltales.get(rewrite.row),
    new_telltale: planned.new_telltales.get(rewrite.row),
  }
}

// Equal readings, such as a night's zeros, can trade places without a byte changing.
pub fn Replacement.is_needed(self) -> Bool { @is_spare or @before != @after }

// Writes the new version beside the old one, and changes no monthly file.
pub fn Replacement.stage(self, top: io.Folder, rewrite: Rewrite) {
  if not @is_needed() { return }
  model = monthly.file_name(rewrite.modeled_on, @month)
  access.stage(top, @target(), rewrite.after, at: @staged(), model: model)
  @link_backup(top, 0)
  @mark_as_waiting(top)
}

// Makes the old version durable, or fails if it couldn't be replaced now. Linux only tells a file's
// owner and root whether it's open, and only on a local disk. Otherwise it counts as closed only if
// its month is over, or if `assume_closed`.
pub fn Replacement.check(self, top: io.Folder, assume_closed: Bool) {
  is_trusted = assume_closed or monthly.is_over(@month, Clock.now())
  if not is_trusted and top.is_open_for_writing(@target()) is none {
    advice = "stop the loggers, and pass --assume-closed"
    fail Problem { message: "can't tell whether {@target()} is open for writing; {advice}" }
  }

  wait_until_closed(top, @target(), patience_before_commit)
  if read_version(top, @target()) is some(current) {
    if @before.added_in(current) is none {
      fail Problem { message: "{@target()} changed while it was being read; try again" }
    }

    // The rest of a half-written line would land on whichever reading comes last afterwards.
    if @is_needed() and not assume_closed and not current.ends_with("\n") {
      fail open_lines.unended(@target())
    }
  }

  // Loggers seldom sync. If a power cut took sealed lines away, that would look like an edit.
  top.sync(@target())
  top.sync(@row)
}

// Undoes `stage`, for an exchange that was never committed.
pub fn Replacement.discard(self, top: io.Folder) {
  @unmark_as_waiting(top)
  if not @is_needed() or not top.exists(@row) { return }
  top.remove(@staged())
  top.remove(@backup(0))
}

// Fails unless the new version is unharmed, whether it's waiting or has replaced the old one.
pub fn Replacement.check_new_version(self, top: io.Folder) {
  is_whole = match read_if_there(top, if @is_needed() { @staged() } else { @target() }) {
    some(contents) => Seal.of(contents.first_items(@after.size)) == @after
    none => @is_in_place(top)
  }

  if not is_whole { fail @lacks_readings() }
}

fn Replacement.lacks_readings(self) -> Problem {
  places = "neither {@staged()} nor {@target()}"
  Problem { message: "{places} has the corrected readings; put back the one that had them" }
}

// Takes the steps that are left, and removes the hidden files.
pub fn Replacement.install(self, top: io.Folder) {
  if not @is_needed() { return }

  // On a disk such as NFS, `rename_new` makes a link first, and a kill can leave both names.
  for waiting in [@staged(), @next()] {
    if @is_target(top, waiting) { top.remove(waiting) }
  }

  if top.exists(@staged()) { @put_in_place(top) }

  // An earlier run may have been killed between a rename and its sync.
  top.sync(@row)
  @remove_marks(top)

  // The first backup is removed first, so a later run never catches up from just some of them.
  if top.exists(@backup(0)) {
    @catch_up(top)
    if @is_spare and @is_unused(top) {
      @give_up(top)
      @catch_up(top)
    }

    top.remove(@backup(0))
  }

  for number in reverse 1..=@last_backup(top) + 1 {
    remove_if_there(top, @note(number))
    remove_if_there(top, @backup(number))
  }

  top.sync(@row)
}

fn Replacement.put_in_place(self, top: io.Folder) {
  wait_until_closed(top, @target(), patience_after_commit)
  @check_first_backup(top)
  @link_backup(top, 0)
  if not top.exists(@backup(0)) {
    if @is_spare and top.stat(@staged())?.size == @after.size { return top.remove(@staged()) }

    // If the logger has made the file in the meantime, start again with that.
    top.rename_new(@staged(), @target()) catch io.Error { reason: :exists, .. } {
      @put_in_place(top)
    }

    return
  }

  @mark_as_due(top)
  @catch_up_staged(top)

  // The old version may have changed hands since the new one was staged, or been made by its
  // logger.
  access.update(top, @target(), at: @staged(), model: @backup(0))
  top.rename(@staged(), @target())
}

// Whether the logger has left a spare file alone.
fn Replacement.is_unused(self, top: io.Folder) -> Bool {
  read_if_there(top, @target()) is some(current)
    and Seal.of(current) == @after
    and top.is_open_for_writing(@target()) != true
}

// Leaves what was there before the spare file was made. It isn't cut short in place, since its
// backup has to keep any line that's logged meanwhile.
fn Replacement.give_up(self, top: io.Folder) {
  @back_up_again(top)
  if not @was_empty { return top.remove(@target()) }
  access.stage(top, @target(), "", at: @next(), model: @target())
  top.rename(@next(), @target())
}

fn read_if_there(top: io.Folder, name: Str) -> List<u8>? {
  top.read(name) catch io.Error { reason: :missing, .. } { return none }
}

// This saves the sync that `remove` makes even for a missing file.
fn remove_if_there(top: io.Folder, name: Str) {
  if top.exists(name) { top.remove(name) }
}

// A writer that kept the old version open would go on adding to a file that nobody can see.
fn wait_until_closed(top: io.Folder, name: Str, patience: Duration) {
  deadline = Clock.monotonic() + patience
  while top.is_open_for_writing(name) == true {
    if Clock.monotonic() >= deadline or tasks.sleep(20ms) is not :woke {
      fail Problem { message: "another program has {name} open for writing" }
    }
  }
}
