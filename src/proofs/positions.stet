// Why the rows after a page's last row are just those that haven't been seen.
part of positions

proof fn filtering_twice(rows: [Row], first: Filter, marks: [Mark], both: Filter) {
  require every row in rows {
    passes(row, both) == (passes(row, first) and is_after(row, marks))
  }

  claim rows.filter(row => passes(row, both))
    == rows.filter(row => passes(row, first)).filter(row => is_after(row, marks))

  if not rows.is_empty() { filtering_twice(rows[..rows.size - 1], first, marks, both) }
}

proof fn filtering_keeps_keys(rows: [Row], filter: Filter, order: [OrderTerm], key: Size) {
  require is_keyed(rows, order, key)
  claim is_keyed(rows.filter(row => passes(row, filter)), order, key)
}

// A page is taken from the unseen rows, so none of its rows is ahead of one that was seen.
proof fn splits_join_up(
  matching: [Row],
  seen: [Row],
  unseen: Rest,
  page: [Row],
  rest: Rest,
  order: [OrderTerm],
) {
  require leaves(matching, seen, unseen, order), leaves(unseen.rows, page, rest, order)
  require is_in_order(seen, order), is_in_order(page, order)
  claim leaves(matching, seen + page, rest, order) and is_in_order(seen + page, order)
  claim matching.size == seen.size + unseen.rows.size
}

spec fn is_in_order(rows: [Row], order: [OrderTerm]) -> Bool {
  every j in 0..rows.size, i in 0..j { not is_ahead(rows[j], rows[i], order) }
}

proof fn unseen_rows_are_later(
  matching: [Row],
  key: Size,
  seen: [Row],
  unseen: Rest,
  marks: [Mark],
  order: [OrderTerm],
) {
  require is_keyed(matching, order, key), leaves(matching, seen, unseen, order)
  require is_in_order(seen, order)
  require seen.last() is some(last) and are_marks_of(last, marks, order)
  claim is_permutation(matching.filter(row => is_after(row, marks)), unseen.rows)

  last = seen[seen.size - 1]
  no_row_is_after_itself(last, marks)
  all = seen + unseen.rows
  prove every i in 0..seen.size - 1 { not is_after(seen[i], marks) } by {
    marks_follow_the_order(last, seen[i], marks, order, key)
  }

  prove every i, row in unseen.rows { is_after(row, marks) } by {
    keys_differ(all, key, seen.size - 1, seen.size + i)
    marks_follow_the_order(last, row, marks, order, key)
  }

  prove all.filter(row => is_after(row, marks)) == unseen.rows
}

proof fn keys_differ(rows: [Row], key: Size, i: Int, j: Int) {
  require 0 <= i < j < rows.size
  require rows.count(other => value_in(other, key) == value_in(rows[i], key)) == 1
  claim value_in(rows[i], key) != value_in(rows[j], key)
}

proof fn no_row_is_after_itself(row: Row, marks: [Mark]) {
  require every mark in marks { mark.value == value_in(row, mark.term.column) }
  claim not is_after(row, marks)

  if not marks.is_empty() { no_row_is_after_itself(row, marks[1..]) }
}

// Of two rows with different keys, just one is ahead, and the marks agree with the order on which.
proof fn marks_follow_the_order(last: Row, row: Row, marks: [Mark], order: [OrderTerm], key: Size) {
  require are_marks_of(last, marks, order), order.any(term => term.column == key)
  require value_in(last, key) != value_in(row, key)
  claim is_after(row, marks) == is_ahead(last, row, order)
  claim is_after(row, marks) != is_ahead(row, last, order)

  (a, b) = (value_in(last, order[0].column), value_in(row, order[0].column))
  if a == b {
    marks_follow_the_order(last, row, marks[1..], order[1..], key)
  }

  values.only_equals_tie(a, b)
}
