// Sums up a list of rows as one value, a row at a time.
import ./values { Row, Value, number_of, precedes }

pub type Function = count | sum | min | max

pub data Total {
  function: Function,
  column: Size,                 // `count` has no argument, and is given the table's key.
  is_of_related: Bool = false,  // The argument is a path or a total.
}

// What a total means. Nothing here depends on the order of the rows.
pub spec fn is_total_of(value: Value, total: Total, rows: [Row]) -> Bool {
  present = rows.map(row => row.get(total.column) else :null).filter(each => each is not :null)
  match total.function {
    :count => value is :int(_) | :wide(_) and number_of(value) == rows.size
    :sum => value is :int(_) | :wide(_) and number_of(value) == present.sum(each => number_of(each))
    _ if present.is_empty() => value is :null
    :min => present.has(value) and every other in present { not precedes(other, value) }
    :max => present.has(value) and every other in present { not precedes(value, other) }
  }
}

pub fn Total.of_nothing(self) -> Value {
  match @function {
    :count | :sum => :int(0)
    :min | :max => :null
  }
}

// Takes one more row into the total so far.
pub fn Total.add(self, edit so_far: Value, row: Row) {
  value = row[@column]
  match @function {
    :count => so_far = so_far.plus(:int(1))
    _ if value is :null => {}
    :sum => so_far = so_far.plus(value)
    :min => if so_far is :null or value.is_before(so_far) { so_far = value }
    :max => if so_far is :null or so_far.is_before(value) { so_far = value }
  }
}

pub fn Total.spell(self, argument: Str) -> Text {
  if @function is :count { "count()" } else { "{@function.name}({argument})" }
}
