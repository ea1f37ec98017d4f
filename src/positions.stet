// A place in a list's order, which the list can start after:
//
//     posts(order by published desc after ("2026-03-09", 11))
//
// It's given by the values of a row, but no row needs to have them.
import scan { Scanner }
import ./filters
import ./requests { OrderTerm }
import ./schema { Table }
import ./syntax { next_offset }
import ./values { Row, Value, precedes }

pub data Mark { term: OrderTerm, value: Value }

// It has a mark for each term of the order.
pub data Position { marks: List<Mark> }

// At the first mark that the row differs from, the row is the later of the two.
pub spec fn is_after(row: Row, marks: [Mark]) -> Bool {
  mark = marks.first() else return false
  own = row.get(mark.term.column) else :null
  if own == mark.value { return is_after(row, marks[1..]) }
  if mark.term.direction is :ascending {
    precedes(mark.value, own)
  } else {
    precedes(own, mark.value)
  }
}

pub fn Mark.is_before(self, value: Value) -> Bool {
  if @term.direction is :ascending { @value.is_before(value) } else { value.is_before(@value) }
}

pub fn Position.is_before(self, row: Row) -> Bool {
  claim result == is_after(row, @marks)

  for mark in @marks {
    own = row[mark.term.column]
    if own != mark.value { return mark.is_before(own) }
  }

  false
}

// Reads a value for each term, in parentheses. `source` has a column for each path and total.
pub fn read(edit input: Scanner, source: Table, order: [OrderTerm]) -> Position {
  form = "after ({order.map(term => source.columns[term.column].name).join(", ")})"
  input.expect_token("(")

  var marks = List<Mark>()
  for term in order {
    if input.skip_to_token() == ')' { fail input.error("too few values for {form}") }
    if not marks.is_empty() { input.expect_token(",") }
    value = filters.read_value(edit input, source.columns[term.column], ", in {form}")
    marks.push(Mark { term, value })
  }

  if input.eat_token(",") {
    offset = next_offset(edit input)
    fail input.error_at(offset, "too many values for {form}")
  }

  input.expect_token(")")
  Position { marks }
}

pub fn Position.spell(self) -> Text { "after ({@marks.map(mark => mark.value.json()).join(", ")})" }
