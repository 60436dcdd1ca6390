// Gives a file's new version the owner and permissions of the one that it's modeled on.
//
// The library's own `stage` and `save` go on if they can't set those, whatever the reason. That's
// right where the system doesn't permit it, but after a disk error the file would keep the wrong
// ones for good. So they're set again here, in calls that say why they failed.
import file_details
import io
import ./problem { Problem }

// Writes a new version of the file `name` to `at`, durably.
pub fn stage(top: io.Folder, name: Str, contents: [u8], at: Str, model: Str) {
  top.stage(model, contents, at, durable: false)
  if top.exists(model) { copy_to(top, name, at, model) }
  top.sync_all([at, at.cut_last('/').0])
}

// Does the same for a version that's been staged, if its model has changed hands since.
pub fn update(top: io.Folder, name: Str, at: Str, model: Str) {
  if access_to(top, model) == access_to(top, at) { return }
  copy_to(top, name, at, model)
  top.sync(at)
}

fn access_to(top: io.Folder, name: Str) -> (Int, Int, Int)? {
  file_details.metadata_in(top, name).map(file => (file.user, file.group, file.mode))
}

fn copy_to(top: io.Folder, name: Str, at: Str, model: Str) {
  (from, to) = (top.open(model), top.open(at))
  wanted = file_details.metadata_of(from)
  if_permitted(name, () => file_details.set_metadata(to, group: wanted.group))
  if_permitted(name, () => file_details.set_metadata(to, user: wanted.user))
  if_permitted(name, () => {
    if file_details.copy_permissions(from, to) or has_acl(from) { return }

    // The group couldn't be kept, so it and everyone else get only the rights that both had.
    common = wanted.mode & (wanted.mode >> 3) & 0o7
    file_details.set_metadata(to, mode: (wanted.mode & 0o700) | (common << 3) | common)
  })
}

fn has_acl(file: io.File) -> Bool {
  file_details.attributes(file).any(name => name == "system.posix_acl_access".bytes)
}

// An owner is `invalid` if this system has no number for it, as in a container.
fn if_permitted(name: Str, change: fn() fails io.Error) {
  change() catch e {
    if e.reason is :denied | :unsupported | :invalid { return }
    fail Problem { message: "couldn't give {name} its owner and permissions: {e}" }
  }
}
