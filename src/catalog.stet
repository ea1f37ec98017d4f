// The schema that a store holds, which is kept as the text that its owner wrote.
import ./schema { Schema }
import ./storage/nodes { Damaged }
import ./storage/store { Store }

// The new schema doesn't fit the data that's there.
pub data Incompatible { problem: Text }

pub fn schema_of(database: Store) -> Schema {
  schema.parse(database.catalog()) catch _ { fail Damaged { problem: "its schema can't be read" } }
}

// Creates a database, unless it's there already with this schema.
pub fn define(folder: Path, text: Str) {
  wanted = schema.parse(text)
  store.update(folder, may_create: true, (edit database) => {
    if not database.catalog().is_empty() and schema_of(database) != wanted {
      fail Incompatible { problem: "the database has another schema" }
    }

    database.set_catalog(text)
  })
}
