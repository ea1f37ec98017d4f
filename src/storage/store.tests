import file_details
import system { FakeDisk }

with Fs, Disk, FileInfo, FileControl = FakeDisk.new()

data Refused {}

// Sets the same key in two trees, so that half a transaction would show.
fn set_both(value: Str) {
  if not io.exists("db") {
    update("db", may_create: true, _ => {})
  }

  update("db", (edit store) => {
    for name in ["left", "right"] {
      store.apply(name, [Edit { key: [1], value: copy value.bytes }])
    }
  })
}

fn both_in(edit store: Store) -> List<Text> {
  ["left", "right"].map(name => {
    store.tree(name).get(edit store.file, [1]).map(entry => entry.value().utf8_lossy()) else "none"
  })
}

fn both() -> List<Text> {
  var store = open("db")
  both_in(edit store)
}

test "a commit is there when the store is opened again" {
  expect open("db") fails Missing {}
  expect update("db", _ => {}) fails Missing {}
  set_both("a")
  expect both() == ["a", "a"]
}

test "a reader keeps its snapshot while others commit" {
  set_both("a")
  var reader = open("db")
  set_both("b")
  expect both_in(edit reader) == ["a", "a"] and both() == ["b", "b"]
}

test "a transaction that fails changes nothing" {
  set_both("a")
  expect update("db", (edit store) => {
    store.apply("left", [Edit { key: [1], value: none }])
    fail Refused {}
  }) fails Refused {}

  expect both() == ["a", "a"]
}

test "a power cut leaves the old commit or the new one" {
  set_both("a")
  Disk.garbles_torn_writes = each(false, true)
  Disk.power_loss_after = each(0..12)
  is_committed = {
    set_both("b")
    true
  } catch _ {
    false
  }

  Disk.restart(each(0..10))

  expect both() == ["b", "b"] or (not is_committed and both() == ["a", "a"])
  set_both("c")
  expect both() == ["c", "c"]
}

test "a transaction writes to no page that has part of a commit" {
  set_both("a".repeat(each(1, 3000)))
  committed_size = Fs.files["db/nodes-1"].size
  set_both("b")
  expect Fs.files["db/nodes-1"][committed_size..committed_size.round_up(4096)].all(
    byte => byte == 0
  )
}

type Job = write | compact

// Runs a job on a copy of the disk, and kills it after so many changes. Returns the disk that it
// leaves, and whether it finished first.
fn Job.killed_after(self, changes: Int, value: Str) -> (FakeDisk, Bool) {
  with Fs, Disk, FileInfo, FileControl = Disk.at_snapshot() {
    Disk.snapshot_at = changes
    match self {
      :write => set_both(value)
      :compact => compact("db")
    }

    (Disk.at_snapshot(), not Disk.has_snapshot())
  }
}

// Visits what the job leaves if it's killed at each of its changes, and then if it finishes.
fn Job.each_ending<E>(self, value: Str, visit: fn(FakeDisk, Bool) fails E) {
  var changes = 0
  loop {
    (disk, is_finished) = @killed_after(changes, value)
    visit(disk, is_finished)
    if is_finished { return }
    changes += 1
  }
}

fn both_after_power_cut(disk: FakeDisk, seed: Int) -> List<Text> {
  with Fs, Disk, FileInfo, FileControl = disk.at_snapshot() {
    Disk.restart(seed)
    both()
  }
}

// A killed job may leave a head that others can read, but that a power cut would take back.
test "no commit is lost if one job is killed, and the power fails during the next" {
  (first, second) = (each(Job.all), each(Job.all))
  set_both("a")
  first.each_ending("b", (killed, is_first_finished) => {
    with Fs, Disk, FileInfo, FileControl = killed.at_snapshot() {
      seen = both()
      durable: List<Text> = if is_first_finished { seen } else { ["a", "a"] }
      written: List<Text> = if second is :write { ["c", "c"] } else { seen }
      second.each_ending("c", (disk, is_finished) => {
        for seed in 0..20 {
          found = both_after_power_cut(disk, seed)
          expect found == written or (not is_finished and (found == seen or found == durable))
        }
      })
    }
  })
}

test "a damaged head is noticed" (position: u8) {
  set_both("a")
  edit head = Fs.files["db/head"]
  head[Int(position) % head.size] ^= 1
  expect open("db") fails Damaged { .. }
}

test "a store that has lost its head or its last nodes isn't written to" {
  set_both("a")
  if each(true, false) { io.remove("db/head") } else { Fs.files["db/nodes-1"].truncate(10) }
  expect update("db", may_create: each(true, false), _ => {}) fails Damaged { .. }
}

test "compacting keeps the trees, and a reader's snapshot" {
  set_both("a")
  var reader = open("db")
  set_both("b")
  size_before = Fs.files["db/nodes-1"].size
  compact("db")
  expect io.list_names("db") == ["head", "nodes-2"] and Fs.files["db/nodes-2"].size < size_before
  expect both_in(edit reader) == ["a", "a"] and both() == ["b", "b"]
}

// Two of these make enough waste for the third commit to compact the file.
fn large(letter: Str) -> Text { letter.repeat(300_000) }

test "a file that's mostly waste is compacted by the next commit" {
  for letter in ["a", "b", "c"] { set_both(large(letter)) }
  expect io.list_names("db") == ["head", "nodes-2"]
  expect both() == [large("c"), large("c")]
}

test "a commit stands if there's no room to compact" {
  for letter in ["a", "b"] { set_both(large(letter)) }
  Fs.free_bytes = 700_000
  set_both(large("c"))
  expect io.list_names("db") == ["head", "nodes-1"]
  expect both() == [large("c"), large("c")]
}

test "a missing file of nodes is damage" {
  set_both("a")
  io.remove("db/nodes-1")
  expect open("db") fails Damaged { .. }
  expect set_both("b") fails Damaged { .. }
}

test "a transaction stays with its folder when another store takes the folder's name" {
  set_both("backup")
  io.rename("db", "backup")
  set_both("a")
  update("db", (edit store) => {
    io.rename("db", "old")
    io.rename("backup", "db")
    store.apply("left", [Edit { key: [1], value: copy "b".bytes }])
  })

  var moved = open("old")
  expect both() == ["backup", "backup"] and both_in(edit moved) == ["b", "a"]
}

// Does what `cp -al` does.
fn copy_by_links(from: Path, to: Path) {
  io.make_folders(to)
  for name in io.list_names(from) { file_details.make_hard_link("{from}/{name}", "{to}/{name}") }
}

test "a write to a copy that's made of hard links leaves the original's commits alone" {
  set_both("a")
  copy_by_links("db", "copy")
  set_both("b")
  update("copy", (edit store) => store.apply("left", [Edit { key: [1], value: copy "c".bytes }]))

  var copied = open("copy")
  expect both() == ["b", "b"] and both_in(edit copied) == ["c", "a"]
}

type Action = commit | abandon | compact | replace_with_links_to_other
data Step { is_on_first: Bool, action: Action }
type Steps = List<Step> where it.size <= 12

fn write_both(folder: Path, value: Str, commits: Bool) {
  update(folder, (edit store) => {
    for name in ["left", "right"] {
      store.apply(name, [Edit { key: [1], value: copy value.bytes }])
    }

    if not commits { fail Refused {} }
  }) catch Refused(_) {}
}

test "stores that share files each keep their own last commit" (steps: Steps) {
  set_both("start")
  copy_by_links("db", "copy")
  folders: List<Path> = ["db", "copy"]
  var expected: List<Text> = ["start", "start"]
  for number, Step { is_on_first, action } in steps {
    (own, other) = if is_on_first { (0, 1) } else { (1, 0) }
    match action {
      :commit => {
        write_both(folders[own], "{number}", commits: true)
        expected[own] = "{number}"
      }
      :abandon => write_both(folders[own], "{number}", commits: false)
      :compact => compact(folders[own])
      :replace_with_links_to_other => {
        io.remove_tree(folders[own])
        copy_by_links(folders[other], folders[own])
        expected[own] = expected[other]
      }
    }

    for i, folder in folders {
      var store = open(folder)
      expect both_in(edit store) == [expected[i], expected[i]]
    }
  }
}

test "a file that isn't shared gets back the space of a transaction that failed" {
  set_both("a")
  size_before = Fs.files["db/nodes-1"].size
  write_both("db", "b", commits: false)
  update("db", _ => {})
  expect Fs.files["db/nodes-1"].size == size_before
}
