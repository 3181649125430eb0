// Saves one of a table's files, whole or not at all, by writing a draft and giving it the name.
//
// `io.save` does the same, but its failures don't say whether the name was given, and it leaves a
// new file's permissions to the umask.
import file_changes { Writer }
import file_details
import io
import unix { Metadata }

pub type Outcome =
  | saved
  // The draft has the name, or may have it, but a crash could leave either file.
  | unsettled(cause: io.Error)

// For a file that does no harm if it's there after its command has failed.
pub fn Outcome.fail_unless_saved(self) {
  if self is :unsettled(cause) { fail cause }
}

// Whose mode and group the file gets, and whose owner if root saves it.
pub type Permissions =
  | kept                   // those of the file that it replaces, which has to be there
  | like(model: Metadata)  // another file's, whatever has the name now

pub data PermissionsRefused { cause: io.Error }

PermissionsRefused is Shown {
  fn text(self) -> LogLine { "couldn't set the permissions of {@cause}" }
}

// A draft that's to be like another file starts out with just the rights of that file's owner.
fn new_draft(folder: io.Folder, name: Str, permissions: Permissions) -> io.File {
  answer = match permissions {
    :kept => Disk.draft(folder.handle, name, :writable, none)
    :like(model) => Disk.draft(folder.handle, name, :any_file, model.mode & 0o600)
  }

  match take answer {
    :ok(handle) => io.File.of(handle, folder.name_of(name))
    :failed(reason) => fail folder.error(name, reason)
  }
}

// Some disks refuse every change of permissions, and some ignore them. So this only asks for what
// differs, and then looks again.
fn set_permissions(draft: io.File, model: Metadata) {
  before = file_details.metadata_of(draft)
  user = if Process.user() == 0 { model.user } else { before.user }
  wanted = (model.mode, user, model.group)
  if (before.mode, before.user, before.group) == wanted { return }

  file_details.set_metadata(
    draft,
    mode: model.mode,
    user: if user == before.user { none } else { user },
    group: if model.group == before.group { none } else { model.group },
  ) catch cause {
    fail PermissionsRefused { cause }
  }

  now = file_details.metadata_of(draft)
  if (now.mode, now.user, now.group) != wanted {
    fail PermissionsRefused { cause: draft.error(:unsupported) }
  }
}

// A draft inherits the permissions of the file that it replaces, but nothing says so if that fails.
// It can do without a group that has the same rights as everyone else.
fn keep_permissions(draft: io.File, folder: io.Folder, name: Str) {
  var model = file_details.metadata_in(folder, name) else fail draft.error(:missing)
  if ((model.mode >> 3) & 7) == (model.mode & 7) {
    model.group = file_details.metadata_of(draft).group
  }

  set_permissions(draft, model)
}

// A file whose sync has failed is closed by hand, since dropping it would log that failure again.
fn publish(draft: io.File, folder: io.Folder) -> Outcome {
  match Disk.publish(draft.handle, even_if_canceled: false, stays_open: true) {
    :done => {}
    :failed(reason) if reason is not :other => fail draft.error(reason)
    else => return :unsettled(draft.error(:other))
  }

  folder.sync() catch e {
    _ = Disk.close(folder.handle)

    // As for `io.save`, some folders can't be synced, such as one that this user can't list.
    if e.reason is not :unsupported { return :unsettled(draft.error(e.reason)) }
  }

  :saved
}

// If this fails, the old file stays, even after a crash. With `:kept`, a name that's a link to
// elsewhere in the folder stays one.
pub fn save<E>(
  folder: Path,
  name: Str,
  permissions: Permissions,
  write: fn(edit Writer) fails E | io.Error,
) -> Outcome {
  // Nothing is written to a new file until the disk has shown it with the right mode and group, and
  // the right owner if this is root.
  claim before file_changes.write_from(draft, _, _) {
    if permissions is :like(model) {
      last file_details.metadata_of<io.File>(file) returned found
        and identical(file, draft)
        and (found.mode, found.group) == (model.mode, model.group)
        and any Process.user returned user { user != 0 or found.user == model.user }
    }
  }

  // The contents are durable before they get the name, and the name is before it counts as saved.
  claim before Disk.publish(_, _, _) {
    after file_changes.write_from returned _ { io.File.sync returned _ }
  }

  claim if succeeds and result is :saved {
    Disk.publish returned :done
      and after Disk.publish returned _ {
        io.Folder.sync returned _ or io.Folder.sync failed io.Error { reason: :unsupported, .. }
      }
  }

  // It only fails if the disk wasn't asked to give the name, or has said that it didn't.
  claim succeeds
    or every Disk.publish returned answer { answer is :failed(reason) and reason is not :other }

  top = io.Folder.open_to_edit(folder)
  target = if permissions is :kept and top.stat(name)?.kind == :link {
    file_details.resolve_inside_text(folder, name, :follow)
  } else {
    copy name
  }

  top.with_parent(target, (parent, last) => {
    draft = new_draft(parent, last, permissions)
    {
      match permissions {
        :kept => keep_permissions(draft, parent, last)
        :like(model) => set_permissions(draft, model)
      }

      file_changes.write_from(draft, 0, write)
      draft.sync()
      publish(draft, parent)
    } catch e {
      _ = Disk.unlink(draft.handle)  // If this fails too, the next insert removes the draft.
      _ = Disk.close(draft.handle)
      fail e
    }
  })
}
