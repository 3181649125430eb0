// Saves one of a table's files, whole or not at all, by writing a draft and giving it the name.
//
// `io.save` does the same, but its failures don't say whether the name was given.
import file_changes { Writer }
import file_details
import io

pub type Outcome =
  | saved
  // The draft has the name, or may have it, but a crash could leave either file.
  | unsettled(cause: io.Error)

fn new_draft(folder: io.Folder, name: Str) -> io.File {
  match Disk.draft(folder.handle, name, :writable, none) {
    :ok(handle) => io.File.of(handle, folder.name_of(name))
    :failed(reason) => fail folder.error(name, reason)
  }
}

// A file whose sync has failed is closed by hand, since dropping it would log that failure again.
fn publish(draft: io.File, folder: io.Folder) -> Outcome {
  match Disk.publish(draft.handle, even_if_canceled: false, stays_open: true) {
    :done => {}
    :failed(reason) if reason is not :other => fail draft.error(reason)
    else => return :unsettled(draft.error(:other))
  }

  folder.sync() catch e {
    _ = Disk.close(folder.handle)
    return :unsettled(draft.error(e.reason))
  }

  :saved
}

// If this fails, the old file stays, even after a crash. A name that's a link to elsewhere in the
// folder stays one.
pub fn save<E>(folder: Path, name: Str, write: fn(edit Writer) fails E | io.Error) -> Outcome {
  // The contents are durable before they get the name, and the name is before it counts as saved.
  claim before Disk.publish(_, _, _) {
    after file_changes.write_from returned _ { io.File.sync returned _ }
  }

  claim if succeeds and result is :saved {
    Disk.publish returned :done and after Disk.publish returned _ { io.Folder.sync returned _ }
  }

  // It only fails if the disk wasn't asked to give the name, or has said that it didn't.
  claim succeeds
    or every Disk.publish returned answer { answer is :failed(reason) and reason is not :other }

  target = file_details.resolve_inside_text(folder, name, :follow)
  io.Folder.open_to_edit(folder).with_parent(target, (parent, last) => {
    draft = new_draft(parent, last)
    {
      file_changes.write_from(draft, 0, write)
      draft.sync()
      publish(draft, parent)
    } catch e {
      _ = Disk.unlink(draft.handle)  // If this fails too, the next insert removes the draft.
      _ = Disk.close(draft.handle)
      fail e
    }
  })
}
