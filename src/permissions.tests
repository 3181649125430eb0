// Checks who can use a table's files, while an insert and an analyze run and once they have.
import file_details
import io
import system { Disks, FakeDisk }
import unix { FakeProcess, Metadata }
import ./holding { Space }
import ./schema { Column }
import ./statistics
import ./storage { Layout }

with Fs, Disk, FileInfo, FileControl, Disks = FakeDisk.new(), Process = FakeProcess.new()

const layout = Layout {
  columns: [Column { name: "title", kind: :text }],
  indexed: [0],
  page_size: 64,
}

// Each row has a page of its own, so 40 make a new base.
fn insert(count: Int) {
  var pending = storage.begin_insert("table", Space { memory: 1 << 20, spill_folder: "table" })
  pending.add(List.filled(count, layout.stored_row(["x".repeat(50)])).join([]))
  pending.commit()
}

fn analyze() { statistics.gather(storage.open("table")).save("table") }

type Bits = Int where 0 <= it <= 0o777
type Id = Int where 0 <= it <= 2  // 0 is root.
data Access { mode: Bits, user: Id, group: Id }

fn access_of(name: Str) -> Access {
  found = file_details.metadata("table/{name}", follow: false) else panic("the table has this file")
  Access { mode: found.mode, user: found.user, group: found.group }
}

fn set_access(name: Str, access: Access) {
  file_details.chown("table/{name}", access.user, access.group)
  file_details.chmod("table/{name}", access.mode)
}

// Makes a table that has a base, in a folder that anyone may change.
fn set_up(access: Access) {
  run_as(0, 0)
  storage.create("table", layout)
  insert(40)
  file_details.chmod("table", 0o777)
  for name in io.list_names("table") { set_access(name, access) }
}

fn run_as(user: Id, group: Id) {
  (Fs.user, Fs.group) = (user, group)
  Fs.ignores_modes = true  // So that any mode can be tried.
  (Process.own_user, Process.own_group) = (user, group)
}

// The three bits that apply to a user who's in these groups.
fn Access.rights_of(self, user: Int, groups: [Int]) -> Int {
  (@mode >> if user == @user { 6 } else if groups.has(@group) { 3 } else { 0 }) & 7
}

// No file in the folder, even a hidden one, gives these users a right that rows.pace doesn't.
fn keeps_out(users: [Int]) -> Bool {
  rows = access_of("rows.pace")
  memberships: List<List<Int>> = [[], [0], [1], [2], [0, 1], [0, 2], [1, 2]]
  Fs.files.keys()
    .filter_map(path => path.strip_prefix("table/").map(name => access_of(name)))
    .all(file => {
      users.all(user => memberships.all(groups => {
        (file.rights_of(user, groups) & ~rows.rights_of(user, groups)) == 0
      }))
    })
}

test "new files let in those whom rows.pace does, and at no time anyone else" (
  rows: Access,
  umask: Bits,
  user: Id,
  group: Id,
) {
  // Only root can give a file to its owner, who otherwise counts as anyone else does.
  others = [1, 2, 3].filter(other => other != user and (user == 0 or other != rows.user))

  // It looks at the folder as a kill would leave it, before each change to the disk in turn.
  var change = 0, is_done = false
  while not is_done {
    with Fs, Disk, FileInfo, FileControl, Disks = FakeDisk.new() {
      set_up(rows)
      run_as(user, if user == 0 { group } else { rows.group })
      _ = Disks.umask(umask)
      Fs.snapshot_at = change
      insert(40)
      analyze()
      for name in ["catalog.pace", "indexes-80.pace", "statistics.pace"] {
        expect access_of(name) == Access { ..rows, user: if user == 0 { rows.user } else { user } }
      }

      is_done = not Disks.has_snapshot()
      with Fs, Disk, FileInfo, FileControl = Fs.at_snapshot() { expect keeps_out(others) }
    }

    change += 1
  }
}
