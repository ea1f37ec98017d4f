// Rows and indexes, kept in a store's trees.
//
// A table's tree maps each row's key to the row. An index's tree maps the row's indexed values to
// the row's key.
import bytes { Bytes }
import ./schema { Index, Table }
import ./storage/building { Edit }
import ./storage/nodes { Damaged }
import ./storage/store { Store }
import ./values { Row, Value }

data StoredRow { values: Row }
StoredRow is Bytes { is_saved = true }

pub fn decode_row(stored: [u8]) -> Row {
  row = bytes.try_decode<StoredRow>(stored) else fail Damaged { problem: "a row can't be decoded" }
  row.values
}

pub fn get(edit database: Store, source: Table, key: [u8]) -> Row? {
  entry = try database.tree(source.name).get(edit database.file, key)
  decode_row(entry.value())
}

// Returns the row whose key an index holds.
pub fn indexed_row(edit database: Store, source: Table, key: [u8]) -> Row {
  get(edit database, source, key)
    else fail Damaged { problem: "an index of {source.name} has a row that's gone" }
}

fn index_key(index: Index, row: Row) -> List<u8> {
  var key = List<u8>()
  for column in index.columns { row[column].add_key(edit key) }
  key
}

// Gives each key its new row, or deletes its row if it has none, and keeps the indexes in step.
pub fn write(edit database: Store, target: Table, take rows: Map<Value, Row?>) {
  var changes = rows.map((key, row) => (key.key(), row))
  changes.sort_by(change => change.0[..])  // The old rows are then read in the tree's order.

  var row_edits = List<Edit>(), index_edits = target.indexes.map(_ => List<Edit>())
  for (key, new_row) in take changes {
    old_row = get(edit database, target, key)
    if old_row == new_row { continue }

    for number, index in target.indexes {
      old_key = old_row.map(row => index_key(index, row))
      new_key = new_row.map(row => index_key(index, row))
      if old_key == new_key { continue }
      if old_key is some(removed) { index_edits[number].push(Edit { key: removed, value: none }) }
      if new_key is some(added) { index_edits[number].push(Edit { key: added, value: key }) }
    }

    row_edits.push(Edit { key, value: new_row.map(row => bytes.encode(StoredRow { values: row })) })
  }

  database.apply(target.name, row_edits)
  for number, edits in take index_edits { database.apply(target.indexes[number].name, edits) }
}

// Fills an empty index from the rows that its table has.
pub fn build_index(edit database: Store, source: Table, index: Index) {
  var edits = List<Edit>(), cursor = database.tree(source.name).all()
  while cursor.next(edit database.file) is some(entry) {
    edits.push(Edit { key: index_key(index, decode_row(entry.value())), value: copy entry.key() })
  }

  database.apply(index.name, edits)
}
