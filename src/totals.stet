// Sums up a list of rows as one value, a row at a time.
import ./filters { passes }
import ./requests { Selection, is_selected }
import ./values { Row, Value, number_of, precedes }

pub type Function = count | sum | min | max

pub data Total {
  function: Function,
  column: Size,                 // `count` has no argument, and is given the table's key.
  is_of_related: Bool = false,  // The argument is a path or a total.
}

// What a total means. Nothing here depends on the order of the rows.
pub spec fn is_total_of(value: Value, total: Total, rows: [Row]) -> Bool {
  opaque

  present = total.values_in(rows)
  match total.function {
    :count => value is :int(_) | :wide(_) and number_of(value) == rows.size
    :sum => value is :int(_) | :wide(_) and number_of(value) == present.sum(each => number_of(each))
    _ if present.is_empty() => value is :null
    :min => present.has(value) and every other in present { not precedes(other, value) }
    :max => present.has(value) and every other in present { not precedes(value, other) }
  }
}

spec fn Total.values_in(self, rows: [Row]) -> [Value] {
  rows.map(row => row.get(@column) else :null).filter(each => each is not :null)
}

// `value` is the total of the list that a selection would make of `rows`. That leaves out an
// argument that's a path or a total, if there's a limit, since the rows only get it afterward.
pub spec fn is_total_for(value: Value, total: Total, rows: [Row], selection: Selection) -> Bool {
  if selection.limit is none {
    return is_total_of(value, total, rows.filter(row => passes(row, selection.filter)))
  }

  total.is_of_related or any list: Listed {
    is_selected(list.rows, rows, selection) and is_total_of(value, total, list.rows)
  }
}

pub spec data Listed { rows: List<Row> }

// A total that's taken as the rows are read is what fetching the list, in its order, would give.
pub proof fn reading_order_is_ignored(
  value: Value,
  total: Total,
  rows: [Row],
  list: [Row],
  selection: Selection,
) {
  require selection.limit is none, is_selected(list, rows, selection)
  claim is_total_for(value, total, rows, selection) == is_total_of(value, total, list)

  matching = rows.filter(row => passes(row, selection.filter))
  permuting_keeps_values(total, list, matching)
}

proof fn permuting_keeps_values(total: Total, rows: [Row], others: [Row]) {
  require is_permutation(rows, others)
  claim is_permutation(total.values_in(rows), total.values_in(others))
}

pub fn Total.of_nothing(self) -> Value {
  claim is_total_of(result, self, [])

  match @function {
    :count | :sum => :int(0)
    :min | :max => :null
  }
}

// Takes one more row into the total of the earlier ones.
pub fn Total.add(self, edit so_far: Value, row: Row, earlier: ProofOnly<List<Row>>) {
  claim if is_total_of(old so_far, self, earlier) { is_total_of(so_far, self, earlier + [row]) }

  value = row[@column]
  match @function {
    :count => so_far = so_far.plus(:int(1))
    _ if value is :null => {}
    :sum => so_far = so_far.plus(value)
    :min => if so_far is :null or value.is_before(so_far) { so_far = value }
    :max => if so_far is :null or so_far.is_before(value) { so_far = value }
  }
}

pub fn Total.spell(self, argument: Str) -> Text {
  if @function is :count { "count()" } else { "{@function.name}({argument})" }
}
