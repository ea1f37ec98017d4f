// The schema that a store holds, which is kept as the text that its owner wrote.
import ./schema { Schema, Table }
import ./storage/nodes { Damaged }
import ./storage/store { Store }
import ./tables

// The new schema doesn't fit the data that's there.
pub data Incompatible { problem: Text }

pub fn schema_of(database: Store) -> Schema {
  schema.parse(database.catalog()) catch _ { fail Damaged { problem: "its schema can't be read" } }
}

// Creates a database, or gives it a new schema. That may add tables, and change indexes and
// relations, but it has to keep each table's columns and key.
pub fn define(folder: Path, text: Str) {
  wanted = schema.parse(text)
  store.update(folder, may_create: true, (edit database) => {
    if not database.catalog().is_empty() {
      current = schema_of(database)
      for before in current.tables {
        change_indexes(edit database, before, successor(before, wanted))
      }
    }

    database.set_catalog(text)
  })
}

fn successor(before: Table, wanted: Schema) -> Table {
  after = wanted.tables.first_where(each => each.name == before.name)
    else fail Incompatible { problem: "the table {before.name} can't be dropped" }
  if after.columns != before.columns or after.key != before.key {
    fail Incompatible { problem: "the columns and key of {before.name} can't be changed" }
  }

  after
}

fn change_indexes(edit database: Store, before: Table, after: Table) {
  for index in before.indexes {
    if not after.indexes.has(index) { database.remove_tree(index.name) }
  }

  for index in after.indexes {
    if not before.indexes.has(index) { tables.build_index(edit database, after, index) }
  }
}
