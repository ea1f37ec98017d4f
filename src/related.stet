// Paths and totals, which give a row one value from the rows that it's related to:
//
//     author.country
//     posts(where not draft).sum(likes)
import scan { Scanner }
import ./schema { Cardinality, Table }
import ./syntax { Name, next_offset, read_name }
import ./totals { Function, Total }

// What follows the dot, which is a column for a single child and a total for a list.
pub type Ending = column(Size) | total(Total)

// This names a field that has no label.
pub fn Ending.last_name(self, source: Table) -> Text {
  match self {
    :column(column) => source.columns[column].name
    :total(total) => total.function.name
  }
}

// Reads what follows the dot after `name`, whose rows are in `source`.
pub fn read_ending(
  edit input: Scanner,
  source: Table,
  name: Name,
  cardinality: Cardinality,
) -> Ending {
  word = read_name(edit input, "a column or a total")
  function = if input.skip_to_token() == '(' { Function.from_name(word.text) } else { none }
  ending: Ending = match (cardinality, function) {
    (:many, some(called)) => :total(read_total(edit input, source, called))
    (:many, none) => fail input.error_at(
      name.offset,
      "a path can't go through the list {name.text}, which takes count(), sum(), min() or max()",
    )
    (:one, some(_)) =>
      fail input.error_at(name.offset, "{name.text} is a single child, and only a list has a total")
    (:one, none) => :column(schema.column_named(source, word, input))
  }

  refuse_braces(edit input)
  ending
}

fn refuse_braces(edit input: Scanner) {
  if input.skip_to_token() == '{' { fail input.error("a path or a total can't have braces") }
}

fn read_total(edit input: Scanner, source: Table, function: Function) -> Total {
  input.expect_token("(")
  offset = next_offset(edit input)
  column = if function is :count {
    source.key
  } else {
    schema.column_named(source, read_name(edit input, "a column"), input)
  }

  argument = source.columns[column]
  if function is :sum and argument.kind is not :int {
    fail input.error_at(offset, "sum adds ints, but {argument.name} is a {argument.kind.name}")
  }

  input.expect_token(")")
  Total { function, column }
}
