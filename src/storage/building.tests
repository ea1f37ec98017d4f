import io
import system { FakeDisk }
import ./nodes { Damaged }
import ./trees { Cursor }

with Fs, Disk, FileInfo, FileControl = FakeDisk.new()

fn new_file() -> NodeFile { NodeFile.new(io.open_to_write("nodes"), 0) }

fn key_of(number: Int) -> List<u8> { copy number.zero_pad(4).bytes }

// Returns a tree of the first even numbers, in nodes so small that it soon has several levels.
fn even_numbers(edit file: NodeFile, count: Int) -> Tree {
  var builder = Builder.new(node_bytes: 32)
  for i in 0..count { builder.add(edit file, key_of(2 * i), "value {2 * i}".bytes) }
  builder.finish(edit file)
}

fn keys_in(take cursor: Cursor, edit file: NodeFile) -> List<List<u8>> {
  var keys = List<List<u8>>()
  while cursor.next(edit file) is some(entry) { keys.push(entry.key()) }
  keys
}

test "every key is found, with its value and its rank" {
  count = each(0, 1, 2, 5, 6, 300)
  var file = new_file()
  tree = even_numbers(edit file, count)
  expect tree.size() == count
  for number in 0..2 * count {
    found = tree.get(edit file, key_of(number)).map(entry => copy entry.value())
    expect found == if number % 2 == 0 { copy "value {number}".bytes } else { none }
    expect tree.rank(edit file, key_of(number)) == (number + 1) / 2
  }
}

test "a range is read in either direction" (low: u8, high: u8) {
  var file = new_file()
  tree = even_numbers(edit file, 100)
  all = List.filled_by(100, i => 2 * i)
  expected = all.filter(number => low <= number < high).map(number => key_of(number))

  forward = tree.range(edit file, key_of(low), key_of(high), :ascending)
  backward = tree.range(edit file, key_of(low), key_of(high), :descending)
  expect forward.remaining() == expected.size
  expect keys_in(forward, edit file) == expected
  expect keys_in(backward, edit file) == expected.reversed()
}

test "keys that are longer than a node still make a shallow tree" {
  var file = new_file(), builder = Builder.new(node_bytes: 32)
  keys = List.filled_by(64, i => key_of(i) + List.filled(100, u8(0)))
  for key in keys { builder.add(edit file, key, []) }
  tree = builder.finish(edit file)
  expect keys_in(tree.all(), edit file) == keys
  expect tree.root is some(root) and root.height <= 6
}

test "a changed byte or a short file is noticed" (position: u16, is_cut: Bool) {
  var file = new_file()
  tree = even_numbers(edit file, 20)
  at = Int(position) % file.end
  if is_cut { Fs.files["nodes"].truncate(at) } else { Fs.files["nodes"][at] ^= 1 }
  expect keys_in(tree.all(), edit file) fails Damaged { .. }
}

// Sets or removes every `stride`th key of a run.
data Run { first: u8, length: u8, stride: Stride, value: u8? }
type Stride = Int where 1 <= it <= 40
type Runs = List<Run> where it.size <= 12

fn Run.numbers(self) -> List<Int> {
  List.filled_by(@length, i => Int(@first) + i).filter(number => number % @stride == 0)
}

fn entries_in(tree: Tree, edit file: NodeFile) -> List<(List<u8>, List<u8>)> {
  var entries = List<(List<u8>, List<u8>)>(), cursor = tree.all()
  while cursor.next(edit file) is some(entry) { entries.push((entry.key(), entry.value())) }
  entries
}

test "edits agree with a plain map, and leave the old tree alone" (runs: Runs) {
  var file = new_file()
  var tree = even_numbers(edit file, 150)
  var model = Map.of_pairs(entries_in(tree, edit file))
  for run in runs {
    (old_tree, old_entries) = (tree, entries_in(tree, edit file))
    value = run.value.map(size => List.filled(size % 50, size))
    edits = run.numbers().map(number => Edit { key: key_of(number), value })
    tree = Builder.new(node_bytes: 32).apply(edit file, tree, edits)

    for number in run.numbers() {
      if value is some(bytes) {
        model[key_of(number)] = bytes
      } else {
        _ = model.swap_remove(key_of(number))
      }
    }

    expected = model.map((key, bytes) => (key, bytes)).sorted()
    expect entries_in(tree, edit file) == expected
    expect entries_in(old_tree, edit file) == old_entries
    for rank, (key, _) in expected {
      expect tree.rank(edit file, key) == rank and tree.get(edit file, key) is not none
    }
  }
}

test "one edit writes a few nodes, and not the tree" {
  var file = new_file()
  tree = even_numbers(edit file, 2000)
  size_before = file.end
  edits = [Edit { key: key_of(each(0, 1001, 3998)), value: each(none, some(key_of(1))) }]
  _ = Builder.new(node_bytes: 32).apply(edit file, tree, edits)
  expect file.end - size_before < size_before / 20
}

test "a tree shrinks as its entries are removed" {
  var file = new_file()
  var tree = even_numbers(edit file, 300)
  for i in 0..300 {
    if i % 100 == 50 { continue }
    tree =
      Builder.new(node_bytes: 32).apply(edit file, tree, [Edit { key: key_of(2 * i), value: none }])
  }

  expect tree.size() == 3
  expect tree.root is some(root) and root.height <= 1
}
