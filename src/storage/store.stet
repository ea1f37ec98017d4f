// A folder of named trees that change together or not at all.
//
// The file `nodes-N` has the trees' nodes, and the small file `head` has the links to their roots.
// A transaction appends nodes, syncs them, and then replaces the head. Until then nothing leads to
// its nodes, so a crash leaves nothing to repair, and readers need no lock. Once most of the file
// is nodes that have been replaced, the trees are copied to `nodes-N+1`.
//
// The folder is opened once, and every file is reached through it. By path, a command could start
// in one store and end in another that had taken its name.
import bytes { Bytes }
import crc
import file_details
import io { Folder }
import ./building { Builder, Edit }
import ./nodes { Damaged, NodeFile }
import ./trees { Tree }

// A transaction starts on a new page, so that a torn write can't reach what has been committed.
const page_bytes = 4096

// A file isn't compacted to save less than this.
const min_waste_bytes = 1 << 20

// The folder has no store in it.
pub data Missing {}

data Head {
  file_number: Size = 1,
  end: Size = 0,  // no bytes past this are part of this store
  catalog: Text = "",
  trees: Map<Text, Tree> = Map(),
}

Head is Bytes { is_saved = true }

// Returns none if the folder has no store. Nodes with no head are damage, since starting afresh
// would overwrite data that a backup of the head could still reach.
fn read_head(folder: Folder) -> Head? {
  stored = folder.read("head") catch io.Error { reason: :missing, .. } {
    if not folder.list().any(entry => is_nodes_name(entry.name) and entry.stat.size > 0) {
      return none
    }

    // A reader holds no lock, so the store may have been created just now.
    folder.read("head") catch io.Error { reason: :missing, .. } {
      fail Damaged { problem: "the head is missing" }
    }
  }

  if stored.size < 4 or stored.le32(0) != crc.crc32c(0, stored[4..]) {
    fail Damaged { problem: "the head fails its checksum" }
  }

  bytes.try_decode<Head>(stored[4..]) else fail Damaged { problem: "the head can't be decoded" }
}

fn nodes_name(file_number: Size) -> Text { "nodes-{file_number}" }

fn is_nodes_name(name: Str) -> Bool { name.strip_prefix("nodes-")?.to_u64() is not none }

// The trees as they were at one commit, along with a transaction's own changes.
pub type Store { head: Head, pub file: NodeFile }

// Opens the latest commit, to read it.
pub fn open(path: Path) -> Store {
  folder = Folder.open_to_read(path) catch io.Error { reason: :missing, .. } { fail Missing {} }
  var missing_number: Size? = none
  loop {
    head = read_head(folder) else fail Missing {}
    if head.file_number == missing_number { fail lost_nodes(head) }

    // A compaction may have removed the file since the head was read, and then there's a new head.
    file = folder.open(nodes_name(head.file_number)) catch io.Error { reason: :missing, .. } {
      missing_number = head.file_number
      continue
    }

    return Store { file: NodeFile.new(file, head.end), head }
  }
}

fn lost_nodes(head: Head) -> Damaged { Damaged { problem: "nodes-{head.file_number} is missing" } }

// The text that describes the trees, which is up to the caller.
pub fn Store.catalog(self) -> Str { @head.catalog }
pub fn Store.set_catalog(edit self, catalog: Str) { @head.catalog = catalog }

// A tree that has never been written is empty.
pub fn Store.tree(self, name: Str) -> Tree { @head.trees.get(name) else Tree {} }

pub fn Store.remove_tree(edit self, name: Str) { _ = @head.trees.swap_remove(name) }

// Makes edits to a tree, in a transaction. No two may have the same key.
pub fn Store.apply(edit self, name: Str, take edits: List<Edit>) {
  edits.sort_by(next => next.key[..])

  // allow(slow-guard): One more pass is cheap, and a repeated key would corrupt the tree.
  @head.trees[name] = Builder.new().apply(edit @file, @tree(name), edits)
}

// Runs a transaction, while other writers wait. Nothing is changed if `change` fails. The one that
// creates a store should only set the catalog, since nodes with no head are taken for damage.
pub fn update<E>(path: Path, may_create: Bool = false, change: fn(edit Store) fails E) {
  claim if succeeds { Store.commit returned _ }
  claim before Store.remove_other_files(store, _) { is_committed(store) }

  if may_create { io.make_folders(path) }
  folder = folder_to_edit(path)
  _lock = folder.lock()

  var store = open_to_write(folder, may_create)
  change(edit store)
  store.commit(folder)

  // The change is safe by now, so a failure here mustn't be reported as the change's.
  store.tidy(folder) catch e {
    Log.line("nest: saved, but couldn't reclaim unused space: {e}")
  }
}

// Reclaims the space of every node that has been replaced.
pub fn compact(path: Path) {
  claim before Store.remove_other_files(store, _) { is_committed(store) }

  folder = folder_to_edit(path)
  _lock = folder.lock()
  var store = open_to_write(folder, may_create: false)

  // A crashed writer's head may not be durable yet, and the head before it may need another file.
  store.commit(folder)
  store.move_to_next_file(folder)
}

// The last commit that this command tried has succeeded, and its head names this store's file.
spec fn is_committed(store: Store) -> Bool {
  last Store.commit(committed, _) returned _
    and committed.head.file_number == store.head.file_number
}

fn folder_to_edit(path: Path) -> Folder {
  Folder.open_to_edit(path) catch io.Error { reason: :missing, .. } { fail Missing {} }
}

fn open_to_write(folder: Folder, may_create: Bool) -> Store {
  // The transaction's nodes start on a page that's past all that has been committed.
  claim if succeeds {
    result.file.start % page_bytes == 0 and result.file.start >= result.head.end
  }

  head = read_head(folder) else return start_store(folder, may_create)
  file = folder.open_to_write(
    nodes_name(head.file_number),
    create: false,
  ) catch io.Error { reason: :missing, .. } {
    fail lost_nodes(head)
  }

  // A copy that's made of hard links shares this file, but has a head and a folder of its own. So
  // its writers have to wait too, and what's past this head's end may be its commits.
  file.lock()
  size = file.size()
  if size < head.end { fail Damaged { problem: "{file.name} is cut short" } }
  end = if file_details.metadata_of(file).links > 1 { size } else { head.end }
  if size > end { file.resize(end) }

  Store { file: NodeFile.new(file, end.round_up(page_bytes)), head }
}

fn start_store(folder: Folder, may_create: Bool) -> Store {
  if not may_create { fail Missing {} }

  Store { head: Head {}, file: NodeFile.new(folder.open_to_write(nodes_name(1)), 0) }
}

fn Store.commit(edit self, folder: Folder) {
  // The head is replaced only after the nodes have been synced, and none is written after that.
  claim before Folder.save(_, _, _, _, durable) { durable and io.File.sync returned _ }
  claim before io.File.write_at(_, _, _) { io.File.sync never called }
  claim if succeeds { Folder.save returned _ }

  @file.sync()
  @head.end = @file.size()
  encoded = bytes.encode(@head)
  folder.save("head", concat([crc.crc32c(0, encoded).le_bytes(), encoded]))
}

fn Store.tidy(edit self, folder: Folder) {
  live_bytes = @head.trees.values().sum(tree => tree.bytes())
  if @head.end - live_bytes > max(live_bytes, min_waste_bytes) {
    @move_to_next_file(folder)
  } else {
    @remove_other_files(folder)
  }
}

fn Store.move_to_next_file(edit self, folder: Folder) {
  @remove_other_files(folder)
  name = nodes_name(@head.file_number + 1)
  var next = Store {
    head: Head { ..copy @head, file_number: @head.file_number + 1 },
    file: NodeFile.new(folder.open_to_write(name), 0),
  }

  next.copy_trees_from(edit @file) catch e {
    folder.remove(name)  // The disk may be full, and half a copy would keep it so.
    fail e
  }

  next.commit(folder)
  next.remove_other_files(folder)
}

fn Store.copy_trees_from(edit self, edit old_file: NodeFile) {
  for _, edit tree in @head.trees {
    var builder = Builder.new(), cursor = tree.all()
    while cursor.next(edit old_file) is some(entry) {
      builder.add(edit @file, entry.key(), entry.value())
    }

    tree = builder.finish(edit @file)
  }
}

// Removes what a compaction has left behind. This store's head has to be durable.
fn Store.remove_other_files(self, folder: Folder) {
  for name in folder.list_names() {
    if is_nodes_name(name) and name != nodes_name(@head.file_number) { folder.remove(name) }
  }
}
