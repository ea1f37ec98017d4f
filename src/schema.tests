fn error_in(text: Str) -> Text {
  _ = parse(text) catch e { return "{e.column}: {e.message}" }
  "none"
}

test "a schema has columns, indexes, and relations to tables that come later" {
  schema = parse("""
    table users \{  # A comment.
      name: text?, key id: int
      index (name)
      many notes: notes.user_id = id
    }
    table notes \{ key key: text, user_id: int, one: bool, one user: users.id = user_id }
    """)

  expect schema.tables[0] == Table {
    name: "users",
    columns: [
      Column { name: "name", kind: :text, is_optional: true },
      Column { name: "id", kind: :int, is_optional: false },
    ],
    key: 1,
    indexes: [Index { name: "users(name)", columns: [0, 1] }],
    relations: [
      Relation {
        name: "notes",
        cardinality: :many,
        parent_column: 1,
        child_table: 1,
        child_column: 1,
      },
    ],
  }

  expect schema.tables[1].columns.map(column => column.name) == ["key", "user_id", "one"]
  expect schema.tables[1].relations == [
    Relation { name: "user", cardinality: :one, parent_column: 1, child_table: 0, child_column: 1 },
  ]
}

test error_in {
  ""                                        => "1: expected a table"
  `table t { a: int }`                      => "7: t needs a key"
  `table t { key a: int`                    => "21: expected a column, a key, an index, a relation or }"
  `table t { key a: int? }`                 => "15: a key can't be optional"
  `table t { key a: int, key b: int }`      => "23: a table has just one key"
  `table t { key a: float }`                => "18: expected int, text or bool"
  `table t { key a: int, b int }`           => "25: expected : and a type"
  `table t { key a: int, a: int }`          => "23: a is declared twice"
  `table t { key not: int }`                => `15: a filter couldn't name a column "not"`
  `table t { key a: int } table t { key a: int }` => "30: t is declared twice"
  `table t { key a: int, index (b) }`       => "30: t has no column b"
  `table t { key a: int, index (a, a) }`    => "33: the index has a twice"
  `table t { key a: int, many a: t.a = a }` => "28: a is declared twice"
  `table t { key a: int, many r: u.a = a }` => "31: there's no table u"
  `table t { key a: int, b: text, many r: t.b = a }` => "46: the two columns have different types"
  `table t { key a: int, b: int, one r: t.b = a }` => "40: a single child has to be found by its key"
}
