// Conditions on a row, and the language that they're written in.
import json
import scan { Scanner }
import ./positions { Position, is_after }
import ./related
import ./requests { Selection }
import ./schema { Column, Schema, Table }
import ./syntax { eat_keyword, next_offset, read_name }
import ./values { Row, Value, precedes }

// A symbol comes before any other that it starts with, so that the parser can try them in order.
pub table Operator | symbol: Str {
  equal            | "="
  not_equal        | "!="
  at_most          | "<="
  less             | "<"
  at_least         | ">="
  greater          | ">"
}

pub type Filter =
  | compare(column: Size, operator: Operator, value: Value)
  | one_of(column: Size, values: Set<Value>)
  | negation(Filter)
  | all_of(List<Filter>)
  | any_of(List<Filter>)
  | after(Position)  // It's written after the order, and not in `where`.

// What a filter means. Null equals itself, and is neither less nor greater than anything.
pub spec fn passes(row: Row, filter: Filter) -> Bool {
  match filter {
    :compare(column, operator, value) =>
      row.get(column) is some(own) and is_so(own, operator, value)
    :one_of(column, choices) => row.get(column) is some(own) and choices.has(own)
    :negation(inner) => not passes(row, inner)
    :all_of(parts) => every part in parts { passes(row, part) }
    :any_of(parts) => any part in parts { passes(row, part) }
    :after(position) => is_after(row, position.marks)
  }
}

spec fn is_so(left: Value, operator: Operator, right: Value) -> Bool {
  are_ordered = left is not :null and right is not :null
  match operator {
    :equal => left == right
    :not_equal => left != right
    :less => are_ordered and precedes(left, right)
    :greater => are_ordered and precedes(right, left)
    :at_most => are_ordered and not precedes(right, left)
    :at_least => are_ordered and not precedes(left, right)
  }
}

fn Operator.holds(self, left: Value, right: Value) -> Bool {
  match self {
    :equal => left == right
    :not_equal => left != right
    _ if left is :null or right is :null => false
    :at_most => not right.is_before(left)
    :less => left.is_before(right)
    :at_least => not left.is_before(right)
    :greater => right.is_before(left)
  }
}

pub fn Filter.accepts(self, row: Row) -> Bool {
  claim result == passes(row, self)

  match self {
    :compare(column, operator, value) => operator.holds(row[column], value)
    :one_of(column, values) => values.has(row[column])
    :negation(inner) => not inner.accepts(row)
    :all_of(parts) => parts.all(part => part.accepts(row))
    :any_of(parts) => parts.any(part => part.accepts(row))
    :after(position) => position.is_before(row)
  }
}

pub fn Filter.and_after(take self, take position: Position) -> Filter {
  claim every row: Row {
    passes(row, result) == (passes(row, old self) and is_after(row, old position.marks))
  }

  :all_of([self, :after(position)])
}

// Undoes `and_after`.
pub fn Filter.where_and_after(self) -> (Filter, Position?) {
  if self is :all_of([written, :after(position)]) { (written, position) } else { (self, none) }
}

// Returns conditions that all hold just when this filter does, with no `and` at their top.
pub fn Filter.conditions(self) -> List<Filter> {
  if self is :all_of(parts) { parts.flat_map(part => part.conditions()) } else { [self] }
}

pub spec fn agree_on(is_known: [Bool], first: Row, second: Row) -> Bool {
  every column, known in is_known {
    if known { first.get(column) == second.get(column) }
  }
}

// Returns the conditions that can be tested while only some columns are known.
pub fn Filter.screen(self, is_known: [Bool]) -> Filter {
  // It rules out no row that could pass, whatever the other columns turn out to be.
  claim every row: Row, whole: Row {
    if agree_on(is_known, row, whole) and passes(whole, self) { passes(row, result) }
  }

  if self is :all_of(parts) { return :all_of(parts.map(part => part.screen(is_known))) }
  if @uses_only(is_known) { self } else { :all_of([]) }
}

fn Filter.uses_only(self, is_known: [Bool]) -> Bool {
  claim every row: Row, whole: Row {
    if result and agree_on(is_known, row, whole) { passes(row, self) == passes(whole, self) }
  }

  match self {
    :compare(column, _, _) | :one_of(column, _) => is_known.get(column) == true
    :negation(inner) => inner.uses_only(is_known)
    :all_of(parts) | :any_of(parts) => parts.all(part => part.uses_only(is_known))
    :after(position) => position.marks.all(mark => is_known.get(mark.term.column) == true)
  }
}

// Reads a filter for `selection`, which gets a column for each path and total in it.
// `not` binds tighter than `and`, and that than `or`.
pub fn read(edit input: Scanner, declared: Schema, edit selection: Selection) -> Filter {
  var choices: List<Filter> = [read_all_of(edit input, declared, edit selection)]
  while eat_keyword(edit input, "or") {
    choices.push(read_all_of(edit input, declared, edit selection))
  }

  if choices.size == 1 { choices.remove(0) } else { :any_of(choices) }
}

fn read_all_of(edit input: Scanner, declared: Schema, edit selection: Selection) -> Filter {
  var parts: List<Filter> = [read_term(edit input, declared, edit selection)]
  while eat_keyword(edit input, "and") {
    parts.push(read_term(edit input, declared, edit selection))
  }

  if parts.size == 1 { parts.remove(0) } else { :all_of(parts) }
}

fn read_term(edit input: Scanner, declared: Schema, edit selection: Selection) -> Filter {
  max_depth syntax.max_nesting

  if eat_keyword(edit input, "not") {
    return :negation(read_term(edit input, declared, edit selection))
  }

  if not input.eat_token("(") { return read_comparison(edit input, declared, edit selection) }

  inner = read(edit input, declared, edit selection)
  input.expect_token(")")
  inner
}

fn read_comparison(edit input: Scanner, declared: Schema, edit selection: Selection) -> Filter {
  name = read_name(edit input, "a column")
  number = related.read_column(edit input, declared, edit selection, name)
  column = related.column_at(selection, declared, number)
  if eat_keyword(edit input, "in") { return :one_of(number, read_values(edit input, column)) }

  for operator in Operator.all {
    if not input.eat_token(operator.symbol) { continue }
    offset = next_offset(edit input)
    value = read_value(edit input, column)
    if value is :null and operator is not :equal | :not_equal {
      fail input.error_at(offset, "null can only be compared by = or !=")
    }

    return :compare(number, operator, value)
  }

  if column.kind is not :bool { fail input.error("expected a comparison, such as = or <") }
  :compare(number, :equal, :bool(true))
}

fn read_values(edit input: Scanner, column: Column) -> Set<Value> {
  var values = Set<Value>()
  input.expect_token("(")
  if input.eat_token(")") { return values }

  loop {
    values.add(read_value(edit input, column))
    if not input.eat_token(",") { break }
  }

  input.expect_token(")")
  values
}

// `context` is added to the message for a wrong value.
pub fn read_value(edit input: Scanner, column: Column, context: Str = "") -> Value {
  if eat_keyword(edit input, "null") { return :null }

  offset = next_offset(edit input)
  value: Value? = match column.kind {
    :int => syntax.eat_int(edit input).map(number => Value.int(number))
    :text => eat_quoted(edit input).map(text => Value.text(text))
    :bool if eat_keyword(edit input, "true") => Value.bool(true)
    :bool if eat_keyword(edit input, "false") => Value.bool(false)
    :bool => none
  }

  value else fail input.error_at(
    offset,
    "expected a value of type {column.kind.name} for {column.name}{context}",
  )
}

// Reads a text that's quoted as in JSON. Half of a surrogate pair isn't one.
fn eat_quoted(edit input: Scanner) -> Text? {
  start = input.offset()
  if not input.eat(`"`) { return none }
  while not input.eat(`"`) {
    _ = input.eat(`\`)
    _ = try input.next()
  }

  quoted = input.text_since(start)
  if json.has_lone_surrogate(quoted) { none } else { json.unquote(quoted) }
}

// Writes the filter as a request would have it.
pub fn Filter.spell(self, source: Table) -> Text {
  match self {
    :compare(column, operator, value) =>
      "{source.columns[column].name} {operator.symbol} {value.json()}"
    :one_of(column, values) =>
      "{source.columns[column].name} in ({values.map(value => value.json()).join(", ")})"
    :negation(inner) => "not {inner.spell_as_term(source)}"
    :all_of(parts) => parts.map(part => part.spell_as_term(source)).join(" and ")
    :any_of(parts) => parts.map(part => part.spell_as_term(source)).join(" or ")
    :after(position) => position.spell()
  }
}

fn Filter.spell_as_term(self, source: Table) -> Text {
  if self is :all_of(_) | :any_of(_) { "({@spell(source)})" } else { @spell(source) }
}
