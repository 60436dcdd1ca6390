// Two marks in `.uncross/` that say whether a file has been replaced yet, when nothing else can.
//
// An old version that's longer than the new one may look like it with lines added. Its backup
// usually tells them apart, but a farm that's been copied has other files, and may have lost its
// links. So only such a file is marked:
// - The waiting mark is made as the new version is staged, and holds that version's inode number.
// - The due mark joins it just before the rename.
// - Both are removed just after the rename.
part of replacement

// A row's name may be too long to be part of another.
fn Replacement.waiting_mark(self) -> Text { "{records.folder}/waiting-{Seal.of(@row).sha256}" }

fn Replacement.due_mark(self) -> Text { "{records.folder}/due-{Seal.of(@row).sha256}" }

fn Replacement.needs_marks(self) -> Bool { @before.size > @after.size }

fn Replacement.mark_as_waiting(self, top: io.Folder) {
  if not @needs_marks() { return }
  @unmark_as_waiting(top)
  mark = top.open_to_write(@waiting_mark())
  mark.add(identity_of(top, @staged()))
  mark.sync()
  mark.close()
}

fn Replacement.mark_as_due(self, top: io.Folder) {
  if @needs_marks() and not top.exists(@due_mark()) { top.open_to_write(@due_mark()).close() }
}

fn Replacement.unmark_as_waiting(self, top: io.Folder) { remove_if_there(top, @waiting_mark()) }

// The waiting mark goes first, since on its own it says that the rename hasn't been made.
fn Replacement.remove_marks(self, top: io.Folder) {
  @unmark_as_waiting(top)
  remove_if_there(top, @due_mark())
}

// Whether the marks show that the target, which has these contents and isn't its first backup, is
// still the old version. That backup only shows that the rename was made if it was due.
fn Replacement.is_marked_as_old(self, top: io.Folder, contents: [u8]) -> Bool {
  new_identity = read_if_there(top, @waiting_mark()) else return false
  if top.exists(@due_mark()) and top.exists(@backup(0)) { return false }
  new_identity != identity_of(top, @target()).bytes and @before.added_in(contents) is not none
}

fn identity_of(top: io.Folder, name: Str) -> Text {
  if top.stat(name) is some(file) { "{file.inode}" } else { "" }
}
