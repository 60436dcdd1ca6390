// Carries over the lines that a logger adds to a file while it's being replaced.
//
// The loggers don't take the farm's lock, so one may add to the old version at any moment. What it
// adds is copied to the new version before the rename. If anything more reaches the old version's
// backup, the file is replaced once more in the same way, so that the late lines come before any
// that the logger has added since.
//
// A logger may repeat a line, so a version's contents can't tell which lines were copied to it.
// Those are noted beside it before its rename.
part of replacement

// Copies what has been logged to the old version so far to the first new one.
fn Replacement.catch_up_staged(self, top: io.Folder) {
  waiting = @first_version()
  if @logged_to(top, 0) is some(added) {
    if top.stat(waiting.name)?.size != @after.size or not added.is_empty() {
      @check_copied(top, waiting, added)
      @carry_over(top, waiting, added)
    }
  } else {
    // The old version is empty, so the new one keeps its ending. That's noted as if it were copied,
    // so that it gives way to the logger's own if the logger starts the old version after all.
    remove_if_there(top, @note(waiting.number))
    contents = top.read(waiting.name)
    ending = contents.slice(@after.size, contents.size) else fail @lacks_readings()
    @add_note(top, waiting, ending)
  }
}

// Replaces the target until it has all that was logged to its earlier versions, in order.
fn Replacement.catch_up(self, top: io.Folder) {
  deadline = Clock.monotonic() + patience_after_commit
  loop {
    // A version that never got its rename takes its note with it.
    if top.exists(@next()) {
      abandoned = @later_version(top)
      @check_copied(top, abandoned, @logged_before(top, abandoned.number))
      top.remove(@note(abandoned.number))
      top.remove(abandoned.name)
    }

    if not @is_behind(top) { return }
    if Clock.monotonic() >= deadline { fail Problem { message: "{@target()} keeps changing" } }
    @replace_again(top)
  }
}

// Whether an earlier version has lines that weren't copied to the one that's in place.
fn Replacement.is_behind(self, top: io.Folder) -> Bool {
  number = @target_number(top)
  wanted = @logged_before(top, number)
  if wanted.is_empty() { return false }
  current = read_version(top, @target()) else return true
  if @after.added_in(current) is none { fail edited(@target()) }
  wanted.size > @copied_to(top, number).size
}

// This also brings back a spare file that has turned out to be in use, unless its logger has made
// it again.
fn Replacement.replace_again(self, top: io.Folder) {
  @back_up_again(top)
  waiting = @later_version(top)

  // This fails unless a new version has a backup, so the newest backup is never the old version's.
  sealed = @sealed_part(top)
  newest = @backup(waiting.number - 1)
  access.stage(top, @target(), sealed, at: waiting.name, model: newest)
  @carry_over(top, waiting, @logged_before(top, waiting.number))
  if @is_target(top, newest) {
    top.rename(waiting.name, @target())
  } else {
    top.rename_new(waiting.name, @target()) catch io.Error { reason: :exists, .. } {}
  }
}

// Returns the bytes that `after` seals, from the newest backup that isn't empty.
fn Replacement.sealed_part(self, top: io.Folder) -> List<u8> {
  for number in reverse 1..=@last_backup(top) {
    contents = read_version(top, @backup(number)) else continue
    if @after.added_in(contents) is none { fail edited(@backup(number)) }
    return copy contents[..@after.size]
  }

  fail Problem {
    message: "{@target()} is missing, and {@backup(0)} has readings for it; put it back",
  }
}

// Adds these lines to a waiting version. Starts from the sealed size, in case an earlier run got
// part of the way, or the file has an ending that its logger's own replaces.
fn Replacement.carry_over(self, top: io.Folder, waiting: Waiting, added: [u8]) {
  remove_if_there(top, @note(waiting.number))
  file = top.open_to_write(waiting.name, create: false, durable: false)
  file.resize(@after.size)
  file.write_at(@after.size, added)
  file.close()
  @add_note(top, waiting, added)
}

fn Replacement.add_note(self, top: io.Folder, waiting: Waiting, copied: [u8]) {
  top.stage(waiting.name, copied, at: @note(waiting.number), durable: false)

  // These are synced together, since anything that's logged meanwhile costs another round.
  top.sync_all([waiting.name, @note(waiting.number), @row])
}

// Returns all that was logged to the versions before this one.
fn Replacement.logged_before(self, top: io.Folder, version: Int) -> List<u8> {
  var logged = List<u8>()
  for number in 0..version {
    wait_until_closed(top, @backup(number), patience_after_commit)
    if @logged_to(top, number) is some(lines) { logged.append(lines) }
  }

  logged
}

// Returns what the logger itself added to a version, or none if that's empty or has no backup.
fn Replacement.logged_to(self, top: io.Folder, number: Int) -> List<u8>? {
  contents = try read_version(top, @backup(number))
  name = if @is_target(top, @backup(number)) { @target() } else { @backup(number) }
  sealed = if number == 0 { @before } else { @after }
  added = sealed.added_in(contents) else fail edited(name)
  copied = @copied_to(top, number)
  logged = added.strip_prefix(copied) else fail edited(name)

  // Once an original's lines were carried over, nothing could tell them from a logger's.
  telltale = if number == 0 { @old_telltale } else { @new_telltale }
  if copied.is_empty() and telltale is some(sign) { sign.check(name, contents) }

  // A power cut mustn't take these from the backup once they've been copied.
  if not logged.is_empty() { top.sync(@backup(number)) }
  copy logged
}

fn Replacement.copied_to(self, top: io.Folder, number: Int) -> List<u8> {
  read_if_there(top, @note(number)) else []
}

// A note that's for a waiting version isn't the target's.
fn Replacement.copied_to_target(self, top: io.Folder) -> List<u8> {
  number = @target_number(top)
  if top.exists(@next()) and number > @last_backup(top) { [] } else { @copied_to(top, number) }
}

// If the old version has lost its name, its backup may be all that's left of its last lines.
fn Replacement.check_first_backup(self, top: io.Folder) {
  if file_details.metadata_in(top, @backup(0))?.links != 1 { return }
  kept = top.read(@backup(0))
  added = @before.added_in(kept) else return
  if not added.is_empty() and not (read_version(top, @target()) else []).starts_with(kept) {
    fail @cut_short(@backup(0))
  }
}

// Lines that an earlier run copied to a waiting version may have been cut from the target since.
fn Replacement.check_copied(self, top: io.Folder, waiting: Waiting, logged: [u8]) {
  contents = top.read(waiting.name)
  copied = contents[min(@after.size, contents.size)..]
  if copied.strip_prefix(logged) is some(lost) and not lost.trim().is_empty() {
    fail @cut_short(waiting.name)
  }
}

fn Replacement.cut_short(self, keeper: Str) -> Problem {
  advice = "put them back, or remove them there too"
  Problem { message: "{@target()} has lost lines that only {keeper} still has; {advice}" }
}

fn edited(name: Str) -> Problem {
  Problem { message: "{name} was edited meanwhile; undo that edit, or move the file elsewhere" }
}
