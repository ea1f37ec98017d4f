// Writing a B+ tree from left to right.
import ./nodes { Link, Node, NodeFile }
import ./trees { Tree }

const link_bytes = 20  // about what a link takes in a branch

type Payload = value(List<u8>) | child(Link)
type Item { key: List<u8>, payload: Payload }

fn Item.size(self) -> Size {
  match @payload {
    :value(value) => @key.size + value.size
    :child(_) => @key.size + link_bytes
  }
}

// The items of one height that aren't in a node yet.
type Level { items: List<Item> = [], size: Int = 0 }

pub type Builder {
  node_bytes: Size,  // a node holds between about half and twice this much
  levels: List<Level> = [],
}

pub fn Builder.new(node_bytes: Size = 4096) -> Builder { Builder { node_bytes } }

// Each key has to be greater than the one before.
pub fn Builder.add(edit self, edit file: NodeFile, take key: List<u8>, take value: List<u8>) {
  @push(edit file, 0, Item { key, payload: :value(value) })
}

fn Builder.push(edit self, edit file: NodeFile, height: Size, take item: Item) {
  @levels.grow_to(max(@levels.size, height + 1), Level {})
  edit level = @levels[height]
  level.size += item.size()
  level.items.push(item)

  // Writing only half leaves enough for a good node, wherever the entries end. A branch gets at
  // least two children however long its keys are, or the tree would never narrow to a root.
  if level.size > 2 * @node_bytes and level.items.size >= 4 {
    @write_node(edit file, height, level.items.size / 2)
  }
}

// Writes a level's first items as a node, which becomes an item of the level above.
fn Builder.write_node(edit self, edit file: NodeFile, height: Size, item_count: Size) {
  edit level = @levels[height]
  var node = Node {}
  for item in level.items[..item_count] {
    level.size -= item.size()
    node.keys.push(item.key)
    match item.payload {
      :value(value) => node.values.push(value)
      :child(link) => node.children.push(link)
    }
  }

  level.items.remove_range(0, item_count)
  link = file.append(node)
  @push(edit file, height + 1, Item { key: node.keys.at(0), payload: :child(link) })
}

pub fn Builder.finish(take self, edit file: NodeFile) -> Tree {
  var tree = Tree {}, height: Size = 0
  while height < @levels.size {
    items = @levels[height].items
    if height == @levels.size - 1 and items is [Item { payload: :child(root), .. }] {
      tree.root = root
    } else if not items.is_empty() {
      @write_node(edit file, height, items.size)
    }

    height += 1
  }

  file.flush()
  tree
}
