// Puts one monthly file's new version in place, in steps that can be repeated after a kill.
//
// The loggers don't take the farm's lock, so one may add to the old version at any moment. What it
// adds is copied to the new version before the rename. A hard link keeps the old version within
// reach until after the rename, for anything that arrives in between.
import file_details
import io
import tasks
import time { YearMonth }
import ./exchange { Rewrite }
import ./monthly
import ./problem { Problem }
import ./seal { Seal }

// How long a writer gets to close a file. Giving up costs little until the exchange is committed.
const patience_before_commit = 200ms
const patience_after_commit = 5s

pub data Replacement { row: Text, month: YearMonth, before: Seal, after: Seal, is_spare: Bool }

pub fn Replacement.of(month: YearMonth, rewrite: Rewrite) -> Replacement {
  Replacement {
    row: rewrite.row,
    month,
    before: rewrite.before,
    after: Seal.of(rewrite.after),
    is_spare: rewrite.is_spare,
  }
}

fn Replacement.target(self) -> Text { monthly.file_name(@row, @month) }

// The new version waits in the row's own folder, so that a lack of room or of permission there
// shows up before the exchange is committed.
fn Replacement.staged(self) -> Text { "{@row}/.{@month}.uncross-new" }

fn Replacement.backup(self) -> Text { "{@row}/.{@month}.uncross-old" }

fn Replacement.retired(self) -> Text { "{@row}/.{@month}.uncross-spare" }

pub fn Replacement.stage(self, top: io.Folder, rewrite: Rewrite) {
  top.stage(monthly.file_name(rewrite.modeled_on, @month), rewrite.after, at: @staged())
  @link_backup(top)
}

// Fails if the old version couldn't be replaced now. Linux only tells a file's owner and root
// whether it's open, and only on a local disk. Otherwise it counts as closed only if
// `assume_closed`.
pub fn Replacement.check(self, top: io.Folder, assume_closed: Bool) {
  if not assume_closed and top.is_open_for_writing(@target()) is none {
    advice = "stop the loggers, and pass --assume-closed"
    fail Problem { message: "can't tell whether {@target()} is open for writing; {advice}" }
  }

  wait_until_closed(top, @target(), patience_before_commit)
  if read_if_there(top, @target()) is some(current) and @before.added_in(current) is none {
    fail Problem { message: "{@target()} changed while it was being read; try again" }
  }
}

pub fn Replacement.discard(self, top: io.Folder) {
  if not top.exists(@row) { return }
  top.remove(@staged())
  top.remove(@backup())
}

pub fn Replacement.install(self, top: io.Folder) {
  if top.exists(@staged()) { @put_in_place(top) }

  // An earlier run may have been killed between a rename and its sync.
  top.sync(@row)
  @rescue(top, @backup(), @before)
  if @is_spare { @retire(top) }
  top.sync(@row)
}

// Makes the backup a second name for the target, or removes it if there's no target.
fn Replacement.link_backup(self, top: io.Folder) {
  target = top.stat(@target())
  if top.stat(@backup()) is some(backup) {
    if target is some(current) and current.is_same_file(backup) { return }
    top.remove(@backup())
  }

  if target is not none { file_details.make_hard_link_in(top, @target(), @backup()) }
}

fn Replacement.put_in_place(self, top: io.Folder) {
  wait_until_closed(top, @target(), patience_after_commit)
  @link_backup(top)
  current = read_if_there(top, @backup()) else {
    // If the logger has made the file in the meantime, start again with that.
    top.rename_new(@staged(), @target()) catch io.Error { reason: :exists, .. } {
      @put_in_place(top)
    }

    return
  }

  added = @before.added_in(current) else fail edited(@target())
  if top.stat(@staged())?.size != @after.size or not added.is_empty() { @carry_over(top, added) }
  top.rename(@staged(), @target())
}

// Starts from the staged size, in case an earlier run got part of the way.
fn Replacement.carry_over(self, top: io.Folder, added: [u8]) {
  file = top.open_to_write(@staged(), create: false)
  file.resize(@after.size)
  file.write_at(@after.size, added)
  file.sync()
  file.close()
}

// Removes a spare file, unless its logger has started to use it. It's renamed first, so that a
// reading that arrives at that moment can be rescued.
fn Replacement.retire(self, top: io.Folder) {
  if not top.exists(@retired())
      and read_if_there(top, @target()) is some(current)
      and Seal.of(current) == @after
      and top.is_open_for_writing(@target()) != true {
    top.rename(@target(), @retired())
  }

  @rescue(top, @retired(), @after)
}

// Removes a former version of the target. If anything has been added to that since `sealed`, and
// the target doesn't have it, it's added to the target first.
fn Replacement.rescue(self, top: io.Folder, former: Str, sealed: Seal) {
  wait_until_closed(top, former, patience_after_commit)
  contents = read_if_there(top, former) else return
  added = sealed.added_in(contents) else fail edited(former)
  if not added.is_empty() {
    // A spare file that turns out to be in use just goes back.
    if former == @retired() and not top.exists(@target()) {
      return top.rename_new(former, @target())
    }

    current = top.read(@target())
    late = missing_lines(added, @after.added_in(current) else current)
    file_details.append_in(top, @target(), lines_to_follow(current, late))
    top.sync(@target())
  }

  top.remove(former)
}

fn missing_lines(wanted: [u8], present: [u8]) -> List<[u8]> {
  var known = Set<List<u8>>()
  for line in present.split('\n') { known.add(line) }
  wanted.split('\n').filter(line => not line.trim().is_empty() and not known.has(line))
}

// Keeps to the file's habit of having a line break at its end, or not.
fn lines_to_follow(contents: [u8], lines: [[u8]]) -> List<u8> {
  lines.flat_map(line => if contents.ends_with("\n") {
    concat([line, "\n"])
  } else {
    concat(["\n", line])
  })
}

fn edited(name: Str) -> Problem {
  Problem { message: "{name} was edited meanwhile; undo that edit, or move the file elsewhere" }
}

fn read_if_there(top: io.Folder, name: Str) -> List<u8>? {
  top.read(name) catch io.Error { reason: :missing, .. } { return none }
}

// A writer that kept the old version open would go on adding to a file that nobody can see.
fn wait_until_closed(top: io.Folder, name: Str, patience: Duration) {
  deadline = Clock.monotonic() + patience
  while top.is_open_for_writing(name) == true {
    if Clock.monotonic() >= deadline or tasks.sleep(20ms) is not :woke {
      fail Problem { message: "another program has {name} open for writing" }
    }
  }
}
