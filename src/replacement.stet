// Puts one monthly file's new version in place, in steps that can be repeated after a kill.
import io
import time { YearMonth }
import ./exchange { Rewrite }
import ./monthly
import ./seal { Seal }

pub data Replacement { row: Text, month: YearMonth, before: Seal, after: Seal, is_spare: Bool }

pub fn Replacement.of(month: YearMonth, rewrite: Rewrite) -> Replacement {
  Replacement {
    row: rewrite.row,
    month,
    before: rewrite.before,
    after: Seal.of(rewrite.after),
    is_spare: rewrite.is_spare,
  }
}

fn Replacement.target(self) -> Text { monthly.file_name(@row, @month) }

// The new version waits in the row's own folder, so that a lack of room or of permission there
// shows up before the exchange is committed.
fn Replacement.staged(self) -> Text { "{@row}/.{@month}.uncross-new" }

pub fn Replacement.stage(self, top: io.Folder, rewrite: Rewrite) {
  top.stage(monthly.file_name(rewrite.modeled_on, @month), rewrite.after, at: @staged())
}

pub fn Replacement.discard(self, top: io.Folder) {
  if top.exists(@row) { top.remove(@staged()) }
}

pub fn Replacement.install(self, top: io.Folder) {
  if top.exists(@staged()) { top.rename(@staged(), @target()) }
  if @is_spare { top.remove(@target()) }

  // An earlier run may have been killed between one of those steps and its sync.
  top.sync(@row)
}
