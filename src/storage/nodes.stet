// The nodes of B+ trees, in a file that only grows. A node never changes once it's written, so a
// link to a root is a snapshot of its whole tree.
import bytes { Bytes }
import crc
import io
import lru

pub const cache_bytes = 64 << 20
const write_buffer_bytes = 1 << 20

// A file doesn't hold what was written to it.
pub data Damaged { problem: Text }

// Where a node is, and a summary of the tree below it.
pub data Link {
  offset: Size,
  size: Size,
  checksum: u32,
  height: Size,  // 0 for a leaf
  entry_count: Size,
  tree_bytes: Size,  // the size of this node and all those below it
}

// A list of byte strings that's stored end to end, so that reading a node allocates very little.
pub data Strings { bytes: List<u8> = [], ends: List<Size> = [] }

pub fn Strings.count(self) -> Size { @ends.size }

pub fn Strings.at(self, index: Int) -> [u8] {
  start = if index == 0 { 0 } else { @ends[index - 1] }
  @bytes[start..@ends[index]]
}

pub fn Strings.push(edit self, string: [u8]) {
  @bytes.extend(string)
  @ends.push(@bytes.size)
}

// Returns how many of the strings, which have to be sorted, are less than `bound`.
pub fn Strings.count_below(self, bound: [u8]) -> Int {
  var low = 0, high = Int(@count())
  while low < high {
    middle = (low + high) / 2
    if @at(middle) < bound { low = middle + 1 } else { high = middle }
  }

  low
}

// The keys ascend. A leaf has a value for each. A branch has a child for each, and the key is the
// first one in that child's tree.
pub data Node {
  keys: Strings = Strings {},
  values: Strings = Strings {},
  children: List<Link> = [],
}

Node is Bytes { is_saved = true }

pub fn Node.is_leaf(self) -> Bool { @children.is_empty() }

type Visit { offset: Size, node: Frozen<Node> }

pub type NodeFile {
  file: io.File,
  pub readonly start: ProofOnly<Size>,  // where the first new node goes
  pub readonly end: Size,               // where the next node will go
  unwritten: List<u8> = [],             // the bytes just before `end`
  cache: lru.Lru<Int, Frozen<Node>>,
  pub readonly bytes_read: Int = 0,  // from the file, and not the cache

  // The last node that was read at each height, even if it's too large for the cache. So seeking
  // keys in their order reads no node twice.
  path: List<Visit?> = [],
}
  claim @start + @unwritten.size <= @end
  claim every method { @start == old @start }

pub fn NodeFile.new(take file: io.File, end: Size, max_cached: Size = cache_bytes) -> NodeFile {
  claim result.start == end

  NodeFile {
    file,
    start: proof_only(end),
    end,
    cache: lru.Lru.new(max_entries: cache_bytes, max_weight: max_cached),
  }
}

// A node that was just appended can be read only after `flush`.
pub fn NodeFile.read(edit self, link: Link) -> Frozen<Node> {
  @path.grow_to(max(@path.size, link.height + 1), none)
  if @path[link.height] is some(visit) and visit.offset == link.offset { return visit.node }

  node = @read_through_cache(link)
  @path[link.height] = Visit { offset: link.offset, node }
  node
}

fn NodeFile.read_through_cache(edit self, link: Link) -> Frozen<Node> {
  if @cache.get(link.offset) is some(node) { return node }

  stored = @file.read_exact(link.offset, link.size) else fail @damaged(link, "is cut short")
  @bytes_read += link.size
  if crc.crc32c(0, stored) != link.checksum { fail @damaged(link, "fails its checksum") }
  node = Frozen.of(bytes.try_decode<Node>(stored) else fail @damaged(link, "can't be decoded"))
  _ = @cache.put(link.offset, node, weight: link.size)
  node
}

fn NodeFile.damaged(self, link: Link, problem: Str) -> Damaged {
  Damaged { problem: "the node at byte {link.offset} of {@file.name} {problem}" }
}

pub fn NodeFile.append(edit self, node: Node) -> Link {
  stored = bytes.encode(node)
  link = Link {
    offset: @end,
    size: stored.size,
    checksum: crc.crc32c(0, stored),
    height: if node.children.first() is some(child) { child.height + 1 } else { 0 },
    entry_count: node.values.count() + node.children.sum(child => child.entry_count),
    tree_bytes: stored.size + node.children.sum(child => child.tree_bytes),
  }

  @unwritten.extend(stored)
  @end += stored.size
  if @unwritten.size >= write_buffer_bytes { @flush() }
  link
}

pub fn NodeFile.flush(edit self) {
  // The nodes that were there when the file was opened are never written over.
  claim before io.File.write_at(_, at, _) { at >= old @start }

  if @unwritten.is_empty() { return }
  @file.write_at(@end - @unwritten.size, @unwritten)
  @unwritten.clear()
}

// Makes every node that has been appended durable.
pub fn NodeFile.sync(edit self) {
  claim if succeeds { @unwritten.is_empty() }

  @flush()
  @file.sync()
}

// Returns how many bytes the file holds, which is less than `end` until a node is written there.
pub fn NodeFile.size(self) -> Size { @file.size() }
