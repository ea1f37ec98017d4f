// Why sort keys put rows in the order that was asked for.
part of requests

pub proof fn sort_keys_follow_the_order(first: Row, second: Row, order: [OrderTerm]) {
  claim if is_ahead(first, second, order) { sort_key_of(first, order) < sort_key_of(second, order) }

  if not is_ahead(first, second, order) { return }
  (term, rest) = (order[0], order[1..])
  (a, b) = (value_for(term, first), value_for(term, second))
  prove sort_key_of(first, order) == term_bytes(term, first) + sort_key_of(first, rest)
  prove sort_key_of(second, order) == term_bytes(term, second) + sort_key_of(second, rest)
  if a == b {
    sort_keys_follow_the_order(first, second, rest)
    return
  }

  values.sort_bytes_follow_values(a, b)
  values.sort_bytes_follow_values(b, a)  // for a descending term
  if term.direction is :descending { values.inverting_swaps(sort_bytes(b), sort_bytes(a)) }
  branch_decides(
    term_bytes(term, first),
    term_bytes(term, second),
    sort_key_of(first, rest),
    sort_key_of(second, rest),
  )
}

proof fn branch_decides(low: [u8], high: [u8], after_low: [u8], after_high: [u8]) {
  require branches_below(low, high)
  claim low + after_low < high + after_high

  if low[0] == high[0] { branch_decides(low[1..], high[1..], after_low, after_high) }
}

pub proof fn nothing_is_selected_from_nothing(selection: Selection) {
  claim is_selected([], [], selection)

  prove leaves([], [], Rest { rows: [] }, selection.order)
}
