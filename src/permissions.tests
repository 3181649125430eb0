// Checks who can use a table's files, while an insert and an analyze run and once they have.
import file_details
import io
import system { Disks, FakeDisk }
import unix { FakeProcess, Metadata }
import ./holding { Space }
import ./saving { PermissionsRefused }
import ./schema { Column }
import ./statistics
import ./storage { Layout }

with Fs, Disk, FileInfo, FileControl, Disks = FakeDisk.new(), Process = FakeProcess.new()

const layout = Layout {
  columns: [Column { name: "title", kind: :text }],
  indexed: [0],
  page_size: 64,
}

// Each row has a page of its own, so 40 make a new base.
fn insert(count: Int) {
  var pending = storage.begin_insert("table", Space { memory: 1 << 20, spill_folder: "table" })
  pending.add(List.filled(count, layout.stored_row(["x".repeat(50)])).join([]))
  pending.commit()
}

fn analyze() {
  source = storage.open("table")
  statistics.gather(source).save(source)
}

type Bits = Int where 0 <= it <= 0o777
type Id = Int where 0 <= it <= 2  // 0 is root.
data Access { mode: Bits, user: Id, group: Id }

fn access_of(name: Str) -> Access {
  found = file_details.metadata("table/{name}", follow: false) else panic("the table has this file")
  Access { mode: found.mode, user: found.user, group: found.group }
}

fn set_access(name: Str, access: Access) {
  file_details.chown("table/{name}", access.user, access.group)
  file_details.chmod("table/{name}", access.mode)
}

// Makes a table that has a base, in a folder that anyone may change.
fn set_up(access: Access) {
  run_as(0, 0)
  storage.create("table", layout)
  insert(40)
  file_details.chmod("table", 0o777)
  for name in io.list_names("table") { set_access(name, access) }
}

fn run_as(user: Id, group: Id) {
  (Fs.user, Fs.group) = (user, group)
  Fs.ignores_modes = true  // So that any mode can be tried.
  (Process.own_user, Process.own_group) = (user, group)
}

// The three bits that apply to a user who's in these groups.
fn Access.rights_of(self, user: Int, groups: [Int]) -> Int {
  (@mode >> if user == @user { 6 } else if groups.has(@group) { 3 } else { 0 }) & 7
}

// No file in the folder, even a hidden one, gives these users a right that rows.pace doesn't.
fn keeps_out(users: [Int]) -> Bool {
  rows = access_of("rows.pace")
  memberships: List<List<Int>> = [[], [0], [1], [2], [0, 1], [0, 2], [1, 2]]
  Fs.files.keys()
    .filter_map(path => path.strip_prefix("table/").map(name => access_of(name)))
    .all(file => {
      users.all(user => memberships.all(groups => {
        (file.rights_of(user, groups) & ~rows.rights_of(user, groups)) == 0
      }))
    })
}

test "new files let in those whom rows.pace does, and at no time anyone else" (
  rows: Access,
  umask: Bits,
  user: Id,
  group: Id,
) {
  // Only root can give a file to its owner, who otherwise counts as anyone else does.
  others = [1, 2, 3].filter(other => other != user and (user == 0 or other != rows.user))

  // It looks at the folder as a kill would leave it, before each change to the disk in turn.
  var change = 0, is_done = false
  while not is_done {
    with Fs, Disk, FileInfo, FileControl, Disks = FakeDisk.new() {
      set_up(rows)
      run_as(user, if user == 0 { group } else { rows.group })
      _ = Disks.umask(umask)
      Fs.snapshot_at = change
      insert(40)
      analyze()
      for name in ["catalog.pace", "indexes-80.pace", "statistics.pace"] {
        expect access_of(name) == Access { ..rows, user: if user == 0 { rows.user } else { user } }
      }

      is_done = not Disks.has_snapshot()
      with Fs, Disk, FileInfo, FileControl = Fs.at_snapshot() { expect keeps_out(others) }
    }

    change += 1
  }
}

fn accesses() -> List<(Text, Access)> {
  io.list_names("table").map(name => (name, access_of(name)))
}

fn row_count() -> Int { storage.open("table").catalog.row_count }

const for_group = Access { mode: 0o660, user: 1, group: 2 }

test "a user who can't give a file the group of rows.pace changes nothing" {
  set_up(for_group)
  set_access("catalog.pace", Access { ..for_group, group: 1 })
  before = accesses()
  run_as(1, 1)
  expect insert(40) fails PermissionsRefused { .. }
  expect analyze() fails PermissionsRefused { .. }
  expect accesses() == before and row_count() == 40

  insert(1)  // This needs no new file.
  expect accesses() == before and row_count() == 41
}

test "whichever change to the disk fails, no file is left with other permissions" {
  set_up(for_group)
  change = each(0..40)
  Fs.failing_changes = [change]
  _ = {
    insert(40)
    analyze()
    analyze()
  } catch _ {}

  if change == 39 { expect not Fs.failing_changes.is_empty() }  // So no change was left out.
  expect accesses().all(((_, access)) => access == for_group)
}

test "a disk that ignores a change of mode is refused, unless none is needed" {
  (mode, is_refused) = each((0o600, true), (0o755, false))
  set_up(Access { mode, user: 0, group: 0 })
  Fs.fixed_mode = 0o755
  if is_refused { expect analyze() fails PermissionsRefused { .. } } else { analyze() }

  expect io.exists("table/statistics.pace") != is_refused
}

test "a file that's replaced keeps its own permissions" (own: Access, umask: Bits) {
  set_up(for_group)
  analyze()
  names = ["catalog.pace", "statistics.pace"]
  for name in names { set_access(name, own) }
  _ = Disks.umask(umask)
  insert(40)
  analyze()
  expect names.all(name => access_of(name) == own)
}

test "a base that an interrupted insert left doesn't pass its permissions on" {
  set_up(for_group)
  io.save("table/indexes-80.pace", "left over")
  insert(40)
  expect access_of("indexes-80.pace") == for_group
}

test "a catalog that's a link stays one, and its file keeps its permissions" {
  set_up(for_group)
  io.rename("table/catalog.pace", "table/moved")
  file_details.make_symlink("moved", "table/catalog.pace")
  insert(1)
  expect file_details.link_target("table/catalog.pace") == "moved".bytes
  expect access_of("moved") == for_group and row_count() == 41
}

test "a table is created as the umask says" (umask: Bits) {
  run_as(0, 0)
  io.make_folders("table")
  _ = Disks.umask(umask)
  storage.create("table", layout)
  expect accesses().all(((_, access)) => access.mode == (0o666 & ~umask))
}

test "a group that's no different from everyone else doesn't stop a small insert" {
  set_up(Access { mode: 0o644, user: 1, group: 2 })
  run_as(1, 1)
  insert(1)
  expect access_of("catalog.pace").mode == 0o644 and row_count() == 41
  expect insert(40) fails PermissionsRefused { .. }
}

test "a table can be analyzed in a folder that can't be listed" {
  set_up(for_group)
  file_details.chown("table", 1, 2)
  file_details.chmod("table", 0o300)
  run_as(1, 2)
  Fs.ignores_modes = false
  for _ in 0..2 { analyze() }
  expect access_of("statistics.pace") == for_group
}
