// A place in a list's order, which the list can start after:
//
//     posts(order by published desc after ("2026-03-09", 11))
//
// It's given by the values of a row, but no row needs to have them.
import scan { Scanner }
import ./filters { Filter, passes }
import ./requests { OrderTerm, Rest, Selection, is_ahead, is_selected, leaves }
import ./schema { Table }
import ./syntax { next_offset }
import ./values { Row, Value, precedes }

part proofs/positions

pub data Mark { term: OrderTerm, value: Value }

// It has a mark for each term of the order.
pub data Position { marks: List<Mark> }

// At the first mark that the row differs from, the row is the later of the two.
pub spec fn is_after(row: Row, marks: [Mark]) -> Bool {
  mark = marks.first() else return false
  own = value_in(row, mark.term.column)
  if own == mark.value { return is_after(row, marks[1..]) }
  if mark.term.direction is :ascending {
    precedes(mark.value, own)
  } else {
    precedes(own, mark.value)
  }
}

spec fn value_in(row: Row, column: Size) -> Value { row.get(column) else :null }

// The marks have the row's values, for each term of the order and any that follow the key.
spec fn are_marks_of(row: Row, marks: [Mark], order: [OrderTerm]) -> Bool {
  marks.size >= order.size
    and every i, term in order { marks[i].term == term }
    and every mark in marks { mark.value == value_in(row, mark.term.column) }
}

// The order names a column in which no two rows are the same.
spec fn is_keyed(rows: [Row], order: [OrderTerm], key: Size) -> Bool {
  order.any(term => term.column == key) and every row in rows {
    rows.count(other => value_in(other, key) == value_in(row, key)) == 1
  }
}

// The rows that have been seen, and the page that starts after the last of them, are together what
// one request for them all would give. So however many pages there are, no row is skipped, repeated
// or out of order.
pub proof fn pages_join_up(
  rows: [Row],
  key: Size,
  seen: [Row],
  earlier: Selection,
  position: Position,
  page: [Row],
  next: Selection,
  both: Selection,
) {
  require is_keyed(rows, earlier.order, key), is_selected(seen, rows, earlier)
  require seen.last() is some(last) and are_marks_of(last, position.marks, earlier.order)
  require every row in rows {
    passes(row, next.filter) == (passes(row, earlier.filter) and is_after(row, position.marks))
  }

  require next.order == earlier.order, is_selected(page, rows, next)
  require identical(both.filter, earlier.filter), both.order == earlier.order
  require if next.limit is some(size) {
    both.limit is some(sum) and sum == seen.size + size
  } else {
    both.limit is none
  }

  claim is_selected(seen + page, rows, both)

  matching = rows.filter(row => passes(row, earlier.filter))
  later = rows.filter(row => passes(row, next.filter))
  filtering_twice(rows, earlier.filter, position.marks, next.filter)
  filtering_keeps_keys(rows, earlier.filter, earlier.order, key)
  prove every unseen: Rest, rest: Rest {
    if leaves(matching, seen, unseen, earlier.order) and leaves(later, page, rest, earlier.order) {
      is_selected(seen + page, rows, both)
    }
  } by {
    unseen_rows_are_later(matching, key, seen, unseen, position.marks, earlier.order)
    splits_join_up(matching, seen, unseen, page, rest, earlier.order)
  }
}

pub fn Mark.is_before(self, value: Value) -> Bool {
  if @term.direction is :ascending { @value.is_before(value) } else { value.is_before(@value) }
}

pub fn Position.is_before(self, row: Row) -> Bool {
  claim result == is_after(row, @marks)

  for mark in @marks {
    own = row[mark.term.column]
    if own != mark.value { return mark.is_before(own) }
  }

  false
}

// Reads a value for each term, in parentheses. `source` has a column for each path and total.
pub fn read(edit input: Scanner, source: Table, order: [OrderTerm]) -> Position {
  form = "after ({order.map(term => source.columns[term.column].name).join(", ")})"
  input.expect_token("(")

  var marks = List<Mark>()
  for term in order {
    if input.skip_to_token() == ')' { fail input.error("too few values for {form}") }
    if not marks.is_empty() { input.expect_token(",") }
    value = filters.read_value(edit input, source.columns[term.column], ", in {form}")
    marks.push(Mark { term, value })
  }

  if input.eat_token(",") {
    offset = next_offset(edit input)
    fail input.error_at(offset, "too many values for {form}")
  }

  input.expect_token(")")
  Position { marks }
}

pub fn Position.spell(self) -> Text { "after ({@marks.map(mark => mark.value.json()).join(", ")})" }
