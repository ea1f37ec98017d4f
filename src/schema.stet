// What tables a database has, and the language that declares them.
import scan { Scanner }
import ./syntax { Name, read_name }
import ./values { Kind, Value }

pub data Column { name: Text, kind: Kind, is_optional: Bool }

pub fn Column.accepts(self, value: Value) -> Bool {
  if value is :null { @is_optional } else { value.kind() == @kind }
}

// A tree whose keys are the values of these columns. They always include the table's key, so each
// row has an entry of its own.
pub data Index { name: Text, columns: List<Size> }

pub type Cardinality = one | many

// A row's children are the rows of `child_table` whose `child_column` equals its `parent_column`.
pub data Relation {
  name: Text,
  cardinality: Cardinality,
  parent_column: Size,
  child_table: Size,
  child_column: Size,
}

pub data Table {
  name: Text,
  columns: List<Column>,
  key: Size,
  indexes: List<Index> = [],
  relations: List<Relation> = [],
}

pub data Schema { tables: List<Table> }

pub fn Schema.find_table(self, name: Str) -> Int? { @tables.find_where(each => each.name == name) }

pub fn Table.find_column(self, name: Str) -> Int? { @columns.find_where(each => each.name == name) }

pub fn Table.find_relation(self, name: Str) -> read Relation? {
  @relations.first_where(each => each.name == name)
}

pub fn table_named(schema: Schema, name: Name, input: Scanner) -> Size {
  schema.find_table(name.text) else fail input.error_at(name.offset, "there's no table {name.text}")
}

pub fn column_named(owner: Table, name: Name, input: Scanner) -> Size {
  owner.find_column(name.text)
    else fail input.error_at(name.offset, "{owner.name} has no column {name.text}")
}

// A relation may name a table that's declared later, so it's resolved after they've all been read.
type RelationLine {
  parent_table: Size,
  name: Name,
  cardinality: Cardinality,
  child_table: Name,
  child_column: Name,
  parent_column: Name,
}

pub fn parse(text: Str) -> Schema {
  var input = syntax.scanner(text), schema = Schema { tables: [] }, lines = List<RelationLine>()
  while input.skip_to_token() is not none { read_table(edit input, edit schema, edit lines) }
  if schema.tables.is_empty() { fail input.error("expected a table") }

  for line in lines {
    relation = resolve(line, schema, input)
    schema.tables[line.parent_table].relations.push(relation)
  }

  schema
}

fn read_table(edit input: Scanner, edit schema: Schema, edit relations: List<RelationLine>) {
  if not syntax.eat_keyword(edit input, "table") { fail input.error("expected a table") }
  name = read_name(edit input, "the table's name")
  if schema.find_table(name.text) is not none { fail declared_twice(name, input) }
  input.expect_token(`{`)

  var columns = List<Column>(), key: Size? = none, indexes = List<List<Name>>()
  while not input.eat_token("}") {
    word = read_name(edit input, "a column, a key, an index, a relation or }")
    if input.eat_token(":") {
      columns.push(read_column(edit input, word, columns))
    } else if word.text == "key" {
      if key is not none { fail input.error_at(word.offset, "a table has just one key") }
      key = columns.size
      columns.push(read_key(edit input, columns))
    } else if word.text == "index" {
      indexes.push(read_index_columns(edit input))
    } else {
      cardinality = Cardinality.from_name(word.text) else fail input.error("expected : and a type")
      relations.push(read_relation(edit input, schema.tables.size, cardinality))
    }

    _ = input.eat_token(",")
  }

  key_column = key else fail input.error_at(name.offset, "{name.text} needs a key")
  var declared = Table { name: name.text, columns, key: key_column }
  for names in indexes {
    declared.indexes.push_unique(resolve_index(names, declared, input))
  }

  schema.tables.push(declared)
}

fn declared_twice(name: Name, input: Scanner) -> scan.ParseError {
  input.error_at(name.offset, "{name.text} is declared twice")
}

fn read_column(edit input: Scanner, name: Name, earlier: [Column]) -> Column {
  if earlier.any(column => column.name == name.text) { fail declared_twice(name, input) }
  if name.text == "not" {
    fail input.error_at(name.offset, "a filter couldn't name a column \"not\"")
  }

  word = read_name(edit input, "int, text or bool")
  kind =
    Kind.from_name(word.text) else fail input.error_at(word.offset, "expected int, text or bool")
  Column { name: name.text, kind, is_optional: input.eat_token("?") }
}

fn read_key(edit input: Scanner, earlier: [Column]) -> Column {
  name = read_name(edit input, "the key's name")
  input.expect_token(":")
  column = read_column(edit input, name, earlier)
  if column.is_optional { fail input.error_at(name.offset, "a key can't be optional") }
  column
}

fn read_index_columns(edit input: Scanner) -> List<Name> {
  input.expect_token("(")
  var names: List<Name> = [read_name(edit input, "a column")]
  while input.eat_token(",") { names.push(read_name(edit input, "a column")) }
  input.expect_token(")")
  names
}

fn resolve_index(names: [Name], owner: Table, input: Scanner) -> Index {
  var columns = List<Size>()
  for name in names {
    column = column_named(owner, name, input)
    if columns.has(column) {
      fail input.error_at(name.offset, "the index has {name.text} twice")
    }

    columns.push(column)
  }

  columns.push_unique(owner.key)
  Index { name: "{owner.name}({names.map(name => name.text).join(", ")})", columns }
}

fn read_relation(
  edit input: Scanner,
  parent_table: Size,
  cardinality: Cardinality,
) -> RelationLine {
  name = read_name(edit input, "the relation's name")
  input.expect_token(":")
  child_table = read_name(edit input, "a table")
  input.expect_token(".")
  child_column = read_name(edit input, "a column")
  input.expect_token("=")
  parent_column = read_name(edit input, "a column")
  RelationLine { parent_table, name, cardinality, child_table, child_column, parent_column }
}

fn resolve(line: RelationLine, schema: Schema, input: Scanner) -> Relation {
  // A join can't multiply rows, since a single child is always found by its key.
  claim if succeeds and result.cardinality is :one {
    result.child_column == schema.tables[result.child_table].key
  }

  parent = schema.tables[line.parent_table]
  is_taken = parent.relations.any(relation => relation.name == line.name.text)
  if is_taken or parent.find_column(line.name.text) is not none {
    fail declared_twice(line.name, input)
  }

  child_table = table_named(schema, line.child_table, input)
  child = schema.tables[child_table]
  child_column = column_named(child, line.child_column, input)
  parent_column = column_named(parent, line.parent_column, input)
  if child.columns[child_column].kind != parent.columns[parent_column].kind {
    fail input.error_at(line.parent_column.offset, "the two columns have different types")
  }

  if line.cardinality is :one and child_column != child.key {
    fail input.error_at(line.child_column.offset, "a single child has to be found by its key")
  }

  Relation {
    name: line.name.text,
    cardinality: line.cardinality,
    parent_column,
    child_table,
    child_column,
  }
}
