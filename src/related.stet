// Paths and totals, which give a row one value from the rows that it's related to:
//
//     author.country
//     posts(where not draft).sum(likes)
//
// A selection has a column for each one that it uses, after those of its table. So filters, orders
// and totals needn't know which kind of column they have.
import scan { Scanner }
import ./requests { Selection }
import ./schema { Cardinality, Column, Relation, Schema, Table }
import ./syntax { Name, next_offset, read_name }
import ./totals { Function, Total }

pub data Related {
  column: Column,  // Its name leaves out what's in the relations' parentheses.
  offset: Size,    // where it's written, which tells it from another that's the same
  relation: Relation,
  selection: Selection,
  ending: Ending,
}

// What follows the dot, which is a column for a single child and a total for a list.
pub type Ending = column(Size) | total(Total)

// The number of lists that are written in a selection's paths and totals, at any depth.
pub spec fn list_count(selection: Selection) -> Int {
  claim result >= 0

  selection.related.sum(each => each.value.list_count())
}

pub spec fn Related.list_count(self) -> Int {
  claim result >= 0

  Int(@ending is :total(_)) + list_count(@selection)
}

pub fn Related.needs_query(self) -> Bool {
  claim result == (@list_count() > 0)

  @ending is :total(_) or uses_totals(@selection)
}

pub fn uses_totals(selection: Selection) -> Bool {
  claim result == (list_count(selection) > 0)

  selection.related.any(each => each.value.needs_query())
}

// Returns the path or total that a column holds, or none for one of the table's own.
fn related_at(selection: Selection, declared: Schema, column: Size) -> Frozen<Related>? {
  width = declared.tables[selection.table].columns.size
  if column < width { none } else { selection.related[column - width] }
}

pub fn column_at(selection: Selection, declared: Schema, column: Size) -> Column {
  related_at(selection, declared, column)?.column
    else declared.tables[selection.table].columns[column]
}

// Returns the selection's table, with a column for each of its paths and totals.
pub fn widened(selection: Selection, declared: Schema) -> Table {
  source = declared.tables[selection.table]
  Table { ..source, columns: source.columns + selection.related.map(each => each.column) }
}

// This names a field that has no label.
pub fn Ending.last_name(self, selection: Selection, declared: Schema) -> Text {
  match self {
    :total(total) => total.function.name
    :column(column) => match related_at(selection, declared, column) {
      some(next) => next.ending.last_name(next.selection, declared)
      none => column_at(selection, declared, column).name
    }
  }
}

fn Ending.as_column(self, relation: Relation, selection: Selection, declared: Schema) -> Column {
  match self {
    :column(column) => {
      last = column_at(selection, declared, column)
      Column { name: "{relation.name}.{last.name}", kind: last.kind, is_optional: true }
    }
    :total(total) => {
      argument = column_at(selection, declared, total.column)
      Column {
        name: "{relation.name}.{total.spell(argument.name)}",
        kind: if total.function is :count { :int } else { argument.kind },
        is_optional: total.function is :min | :max,
      }
    }
  }
}

// Reads the rest of a column, a path or a total that starts with `name`, and returns the number of
// the selection's column for it.
pub fn read_column(
  edit input: Scanner,
  declared: Schema,
  edit selection: Selection,
  name: Name,
) -> Size {
  source = declared.tables[selection.table]
  relation = source.find_relation(name.text) else return schema.column_named(source, name, input)
  request = requests.read_request(
    edit input,
    declared,
    name,
    relation.child_table,
    relation.cardinality,
    needs_ending: true,
  )

  ending = request.ending else panic("it was needed")
  selection.related.push(Frozen.of(Related {
    column: ending.as_column(relation, request.selection, declared),
    offset: name.offset,
    relation,
    selection: take request.selection,
    ending,
  }))

  source.columns.size + selection.related.size - 1
}

// Reads the dot after `name` and its selection, and what follows that.
pub fn read_ending(
  edit input: Scanner,
  declared: Schema,
  edit selection: Selection,
  name: Name,
  cardinality: Cardinality,
) -> Ending {
  refuse_braces(edit input)
  if not input.eat_token(".") {
    fail input.error_at(
      name.offset,
      "{name.text} is a relation, so it needs a dot and a column or a total",
    )
  }

  word = read_name(edit input, "a column or a total")
  function = if input.skip_to_token() == '(' { Function.from_name(word.text) } else { none }
  ending: Ending = if cardinality is :many {
    called = function else fail input.error_at(
      name.offset,
      "a path can't go through the list {name.text}, which takes count(), sum(), min() or max()",
    )
    :total(read_total(edit input, declared, edit selection, called))
  } else if function is none
      or declared.tables[selection.table].find_relation(word.text) is not none {
    :column(read_column(edit input, declared, edit selection, word))
  } else {
    fail input.error_at(name.offset, "{name.text} is a single child, and only a list has a total")
  }

  refuse_braces(edit input)
  ending
}

fn refuse_braces(edit input: Scanner) {
  if input.skip_to_token() == '{' { fail input.error("a path or a total can't have braces") }
}

fn read_total(
  edit input: Scanner,
  declared: Schema,
  edit selection: Selection,
  function: Function,
) -> Total {
  input.expect_token("(")
  offset = next_offset(edit input)
  column = if function is :count {
    declared.tables[selection.table].key
  } else {
    name = read_name(edit input, "a column")
    read_column(edit input, declared, edit selection, name)
  }

  argument = column_at(selection, declared, column)
  if function is :sum and argument.kind is not :int {
    fail input.error_at(offset, "sum adds ints, but {argument.name} is a {argument.kind.name}")
  }

  input.expect_token(")")
  Total { function, column, is_of_related: related_at(selection, declared, column) is not none }
}
