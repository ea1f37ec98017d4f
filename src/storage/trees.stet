// Reading a B+ tree. Each link counts the entries below it, so an entry can be found by its rank,
// and the size of any range of keys is known after two descents.
import ./nodes { Link, Node, NodeFile }

pub data Tree { root: Link? = none }

pub fn Tree.size(self) -> Size { @root?.entry_count else 0 }

pub fn Tree.bytes(self) -> Size { @root?.tree_bytes else 0 }

pub type Entry { leaf: Frozen<Node>, index: Int }

pub fn Entry.key(self) -> [u8] { @leaf.keys.at(@index) }
pub fn Entry.value(self) -> [u8] { @leaf.values.at(@index) }

// Returns the index of the child whose tree would hold `key`.
fn child_for(branch: Node, key: [u8]) -> Int {
  index = branch.keys.count_below(key)
  if index < branch.keys.count() and branch.keys.at(index) == key {
    index
  } else {
    max(index - 1, 0)
  }
}

pub fn Tree.get(self, edit file: NodeFile, key: [u8]) -> Entry? {
  var node = file.read(try @root)
  while not node.is_leaf() { node = file.read(node.children[child_for(node.value, key)]) }

  index = node.keys.count_below(key)
  if index == node.keys.count() or node.keys.at(index) != key { return none }
  Entry { leaf: node, index }
}

// Returns how many entries have a key that's less than `key`.
pub fn Tree.rank(self, edit file: NodeFile, key: [u8]) -> Int {
  var node = file.read(@root else return 0), rank = 0
  while not node.is_leaf() {
    index = child_for(node.value, key)
    rank += node.children[..index].sum(child => child.entry_count)
    node = file.read(node.children[index])
  }

  rank + node.keys.count_below(key)
}

fn Tree.entry_at(self, edit file: NodeFile, rank: Int) -> Entry {
  require 0 <= rank < @size()

  var node = file.read(@root else panic("a tree with entries has a root")), index = rank
  while not node.is_leaf() {
    var child = 0
    while index >= node.children[child].entry_count {
      index -= node.children[child].entry_count
      child += 1
    }

    node = file.read(node.children[child])
  }

  Entry { leaf: node, index }
}

pub type Direction = ascending | descending

// The entries that have yet to be visited are those of the ranks `low..high`.
pub type Cursor { tree: Tree, low: Size, high: Size, direction: Direction, last: Entry? = none }

pub fn Tree.all(self) -> Cursor {
  Cursor { tree: self, low: 0, high: @size(), direction: :ascending }
}

// Returns a cursor over the keys that are at least `low` and less than `high`.
pub fn Tree.range(
  self,
  edit file: NodeFile,
  low: [u8],
  high: [u8],
  direction: Direction,
) -> Cursor {
  first = @rank(edit file, low)
  end = if low < high { @rank(edit file, high) } else { first }
  Cursor { tree: self, low: first, high: end, direction }
}

pub fn Cursor.remaining(self) -> Int { @high - @low }

// This is inline because a scan calls it for every row.
pub inline fn Cursor.next(edit self, edit file: NodeFile) -> Entry? {
  if @low == @high { return none }

  (rank, step) = if @direction is :ascending { (@low, 1) } else { (@high - 1, -1) }
  if @direction is :ascending { @low += 1 } else { @high -= 1 }

  if edit @last is some(entry) and 0 <= entry.index + step < entry.leaf.keys.count() {
    entry.index += step
  } else {
    @last = @tree.entry_at(edit file, rank)
  }

  @last
}
