// Writing a B+ tree from left to right, out of new entries and the untouched parts of an old tree.
import ./nodes { Link, Node, NodeFile }
import ./trees { Tree }

const link_bytes = 20  // about what a link takes in a branch

type Payload = value(List<u8>) | child(Link)
type Item { key: List<u8>, payload: Payload }

fn Item.size(self) -> Size {
  match @payload {
    :value(value) => @key.size + value.size
    :child(_) => @key.size + link_bytes
  }
}

// The items of one height that aren't in a node yet.
type Level { items: List<Item> = [], size: Int = 0 }

pub type Builder {
  node_bytes: Size,  // a node holds between about half and twice this much
  levels: List<Level> = [],
}

pub fn Builder.new(node_bytes: Size = 4096) -> Builder { Builder { node_bytes } }

// Each key has to be greater than the one before.
pub fn Builder.add(edit self, edit file: NodeFile, take key: List<u8>, take value: List<u8>) {
  @push(edit file, 0, Item { key, payload: :value(value) })
}

fn Builder.push(edit self, edit file: NodeFile, height: Size, take item: Item) {
  @levels.grow_to(max(@levels.size, height + 1), Level {})
  edit level = @levels[height]
  level.size += item.size()
  level.items.push(item)

  // Writing only half leaves enough for a good node, wherever the entries end. A branch gets at
  // least two children however long its keys are, or the tree would never narrow to a root.
  if level.size > 2 * @node_bytes and level.items.size >= 4 {
    @write_node(edit file, height, level.items.size / 2)
  }
}

// Writes a level's first items as a node, which becomes an item of the level above.
fn Builder.write_node(edit self, edit file: NodeFile, height: Size, item_count: Size) {
  edit level = @levels[height]
  var node = Node {}
  for item in level.items[..item_count] {
    level.size -= item.size()
    node.keys.push(item.key)
    match item.payload {
      :value(value) => node.values.push(value)
      :child(link) => node.children.push(link)
    }
  }

  level.items.remove_range(0, item_count)
  link = file.append(node)
  @push(edit file, height + 1, Item { key: node.keys.at(0), payload: :child(link) })
}

pub fn Builder.finish(take self, edit file: NodeFile) -> Tree {
  var tree = Tree {}, height: Size = 0
  while height < @levels.size {
    items = @levels[height].items
    if height == @levels.size - 1 and items is [Item { payload: :child(root), .. }] {
      tree.root = root
    } else if not items.is_empty() {
      @write_node(edit file, height, items.size)
    }

    height += 1
  }

  file.flush()
  tree
}

// Adds a whole subtree by its link. That ends the unfinished nodes of its height and below, so it
// returns false if one of them would be too small. The subtree's own items then have to fill it.
fn Builder.try_reuse(edit self, edit file: NodeFile, first_key: [u8], subtree: Link) -> Bool {
  for height in 0..=subtree.height {
    level = @levels.get(height) else break
    if level.items.is_empty() { continue }
    if level.size < @node_bytes / 2 or level.items.size < 2 { return false }
    @write_node(edit file, height, level.items.size)
  }

  @push(edit file, subtree.height + 1, Item { key: first_key, payload: :child(subtree) })
  true
}

// Sets a key's value, or removes the key if there's no value.
pub data Edit { key: List<u8>, value: List<u8>? }

// Returns the tree with the edits made, and leaves the old one as it was. The edits have to be in
// ascending order, with no key twice.
pub fn Builder.apply(take self, edit file: NodeFile, tree: Tree, edits: [Edit]) -> Tree {
  require every i in 1..edits.size { edits[i - 1].key < edits[i].key }

  if edits.is_empty() { return tree }
  if tree.root is some(root) {
    @merge(edit file, root, edits)
  } else {
    @merge_leaf(edit file, Node {}, edits)
  }

  @finish(edit file)
}

fn Builder.merge(edit self, edit file: NodeFile, link: Link, edits: [Edit]) {
  node = file.read(link)
  if node.is_leaf() { return @merge_leaf(edit file, node.value, edits) }

  var rest = edits
  for index, child in node.children {
    is_last = index == node.children.size - 1
    count = rest.partition_point(next => is_last or next.key < node.keys.at(index + 1))
    if count > 0 or not @try_reuse(edit file, node.keys.at(index), child) {
      @merge(edit file, child, rest[..count])
    }

    rest = rest[count..]
  }
}

fn Builder.merge_leaf(edit self, edit file: NodeFile, leaf: Node, edits: [Edit]) {
  var index = 0
  for Edit { key, value } in edits {
    while index < leaf.keys.count() and leaf.keys.at(index) <= key {
      if leaf.keys.at(index) != key { @add(edit file, leaf.keys.at(index), leaf.values.at(index)) }
      index += 1
    }

    if value is some(new_value) { @add(edit file, key, new_value) }
  }

  for rest in index..leaf.keys.count() { @add(edit file, leaf.keys.at(rest), leaf.values.at(rest)) }
}
