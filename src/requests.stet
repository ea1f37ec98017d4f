// A request for nested records, and the language that it's written in:
//
//     authors(where country = "UK" order by name) {
//       name
//       latest: posts(order by published desc limit 3) { title }
//     }
import scan { Scanner }
import ./filters { Filter, passes }
import ./positions
import ./related { Ending, Related }
import ./schema { Cardinality, Relation, Schema, Table }
import ./storage/trees { Direction }
import ./syntax { Name, eat_keyword, next_offset, read_name }
import ./totals { Total }
import ./values { Row, Value, branches_below, inverted, precedes, sort_bytes }

part proofs/requests

pub data OrderTerm { column: Size, direction: Direction }

// Which rows of a table each parent gets. The order ends with the table's key, so no rows tie.
pub data Selection {
  table: Size,
  filter: Filter = :all_of([]),  // both `where` and `after`
  order: List<OrderTerm> = [],
  limit: Size? = none,
  related: List<Frozen<Related>> = [],  // the columns that follow the table's own
}

// `chosen` is what filtering `rows`, sorting them and applying the limit would give.
pub spec fn is_selected(chosen: [Row], rows: [Row], selection: Selection) -> Bool {
  opaque

  matching = rows.filter(row => passes(row, selection.filter))
  chosen.size == min(selection.limit else matching.size, matching.size)
    and every j in 0..chosen.size, i in 0..j { not is_ahead(chosen[j], chosen[i], selection.order) }
    and any rest: Rest { leaves(matching, chosen, rest, selection.order) }
}

// No row is made up or repeated, and a list is empty only if it has to be.
pub proof fn selecting_does_no_harm(chosen: [Row], rows: [Row], selection: Selection) {
  require is_selected(chosen, rows, selection)
  claim every row in chosen { chosen.count_of(row) <= rows.count_of(row) }
  claim chosen.is_empty()
    == (selection.limit == 0 or not rows.any(row => passes(row, selection.filter)))
}

pub spec data Rest { rows: List<Row> }

// Each matching row is either chosen or among the rest, and none of those is ahead of a chosen one.
pub spec fn leaves(matching: [Row], chosen: [Row], rest: Rest, order: [OrderTerm]) -> Bool {
  is_permutation(chosen + rest.rows, matching)
    and every winner in chosen, loser in rest.rows { not is_ahead(loser, winner, order) }
}

// In the first term of the order on which the two rows differ, `first` is ahead.
pub spec fn is_ahead(first: Row, second: Row, order: [OrderTerm]) -> Bool {
  term = order.first() else return false
  (a, b) = (value_for(term, first), value_for(term, second))
  if a == b { return is_ahead(first, second, order[1..]) }
  if term.direction is :ascending { precedes(a, b) } else { precedes(b, a) }
}

spec fn value_for(term: OrderTerm, row: Row) -> Value { row.get(term.column) else :null }

spec fn term_bytes(term: OrderTerm, row: Row) -> [u8] {
  bytes = sort_bytes(value_for(term, row))
  if term.direction is :ascending { bytes } else { inverted(bytes) }
}

pub spec fn sort_key_of(row: Row, order: [OrderTerm]) -> [u8] {
  order.flat_map(term => term_bytes(term, row))
}

// Returns bytes that sort as the rows should.
pub fn Selection.sort_key(self, row: Row) -> List<u8> {
  claim result == sort_key_of(row, @order)

  var key = List<u8>()
  for term in @order {
    start = key.size
    row[term.column].add_sort_key(edit key)
    if term.direction is :descending {
      for edit byte in key[start..] { byte = ~byte }
    }
  }

  key
}

// Returns whether a single child is shown, and not null.
pub fn Selection.takes_child(self, child: Row) -> Bool { @limit != 0 and @filter.accepts(child) }

// One that has an ending asks for a single value, and has no fields.
pub data Request { selection: Selection, fields: List<Field> = [], ending: Ending? = none }

pub data Field { name: Text, content: Content }
pub type Content = column(Size) | children(Relation, Request)

pub fn Request.total(self) -> Total? {
  if @ending is some(:total(total)) { total } else { none }
}

pub fn parse(text: Str, declared: Schema) -> Request {
  var input = syntax.scanner(text)
  name = read_name(edit input, "a table")
  root = schema.table_named(declared, name, input)
  request = read_request(edit input, declared, name, root, :many)
  input.expect_end()
  request
}

// Reads what follows the name of a table or a relation, whose rows are in the table `number`.
pub fn read_request(
  edit input: Scanner,
  declared: Schema,
  name: Name,
  number: Size,
  cardinality: Cardinality,
  needs_ending: Bool = false,
) -> Request {
  max_depth syntax.max_nesting

  source = declared.tables[number]
  var selection = read_selection(edit input, declared, name, number, cardinality)
  if needs_ending or input.skip_to_token() == '.' {
    ending = related.read_ending(edit input, declared, edit selection, name, cardinality)
    return Request { selection, ending }
  }

  var fields = List<Field>()
  if not input.eat_token(`{`) {
    for index, column in source.columns {
      fields.push(Field { name: column.name, content: :column(index) })
    }

    return Request { selection, fields }
  }

  var names = Set<Text>()
  while not input.eat_token("}") {
    offset = next_offset(edit input)
    field = read_field(edit input, declared, source)
    if names.has(field.name) {
      fail input.error_at(offset, "{field.name} is asked for twice, so give one another name")
    }

    names.add(field.name)
    fields.push(field)
    _ = input.eat_token(",")
  }

  Request { selection, fields }
}

fn read_field(edit input: Scanner, declared: Schema, source: Table) -> Field {
  label = read_name(edit input, "a field or }")
  is_labelled = input.eat_token(":")
  name = if is_labelled { read_name(edit input, "a column or a relation") } else { label }
  if source.find_column(name.text) is some(column) {
    return Field { name: label.text, content: :column(column) }
  }

  relation = source.find_relation(name.text)
    else fail input.error_at(name.offset, "{source.name} has no column or relation {name.text}")
  children = read_request(edit input, declared, name, relation.child_table, relation.cardinality)
  field_name: Text = if not is_labelled and children.ending is some(ending) {
    ending.last_name(children.selection, declared)
  } else {
    label.text
  }

  Field { name: field_name, content: :children(relation, children) }
}

fn read_selection(
  edit input: Scanner,
  declared: Schema,
  name: Name,
  number: Size,
  cardinality: Cardinality,
) -> Selection {
  key = declared.tables[number].key
  var selection = Selection { table: number }, order = List<OrderTerm>()
  if input.eat_token("(") {
    if eat_keyword(edit input, "where") {
      selection.filter = filters.read(edit input, declared, edit selection)
    }

    if eat_keyword(edit input, "order") { order = read_order(edit input, declared, edit selection) }

    offset = next_offset(edit input)
    if eat_keyword(edit input, "after") {
      if cardinality is :one {
        fail input.error_at(offset, "{name.text} is a single child, and only a list takes after")
      }

      source = related.widened(selection, declared)
      position = positions.read(edit input, source, including_key(order, key))
      selection.filter = selection.filter.and_after(position)
    }

    if eat_keyword(edit input, "limit") { selection.limit = read_limit(edit input) }
    if not input.eat_token(")") {
      fail input.error("expected where, order by, after and limit, in that order, or )")
    }
  }

  selection.order = ending_with_key(order, key)
  selection
}

fn read_order(edit input: Scanner, declared: Schema, edit selection: Selection) -> List<OrderTerm> {
  if not eat_keyword(edit input, "by") { fail input.error("expected by") }

  var order = List<OrderTerm>()
  loop {
    name = read_name(edit input, "a column")
    column = related.read_column(edit input, declared, edit selection, name)
    if order.any(term => term.column == column) {
      fail input.error_at(name.offset, "the order has {name.text} twice")
    }

    is_descending = not eat_keyword(edit input, "asc") and eat_keyword(edit input, "desc")
    order.push(OrderTerm {
      column,
      direction: if is_descending { :descending } else { :ascending },
    })

    if not input.eat_token(",") { return order }
  }
}

// The terms that follow the key never decide between two rows.
fn ending_with_key(order: [OrderTerm], key: Size) -> List<OrderTerm> {
  if order.find_where(term => term.column == key) is some(at) { return copy order[..at + 1] }
  including_key(order, key)
}

// The key follows the last term's direction, so that one pass over an index can give the order.
fn including_key(order: [OrderTerm], key: Size) -> List<OrderTerm> {
  if order.any(term => term.column == key) { return copy order }
  order + [OrderTerm { column: key, direction: order.last()?.direction else :ascending }]
}

fn read_limit(edit input: Scanner) -> Size {
  offset = next_offset(edit input)
  if syntax.eat_int(edit input) is some(number) and Size.of(number) is some(limit) { return limit }
  fail input.error_at(offset, "expected a limit from 0 to 2^56")
}
