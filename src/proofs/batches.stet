// Why the candidates with the lowest sort keys are the rows that a selection asks for.
part of batches

proof fn first_are_selected(
  kept: [Candidate],
  offered: [Candidate],
  children: [Row],
  selection: Selection,
) {
  require are_first(kept, offered, selection.limit else no_limit), offered.size <= no_limit
  require rows_of(offered) == children.filter(row => passes(row, selection.filter))
  require have_sort_keys(offered, selection)
  claim is_selected(rows_of(kept), children, selection)

  prove every rest: shortlists.Rest {
    if shortlists.is_split(offered, kept, rest) { is_selected(rows_of(kept), children, selection) }
  } by {
    dropped = rest.candidates
    prove have_sort_keys(kept, selection) and have_sort_keys(dropped, selection)
    prove every j in 0..kept.size, i in 0..j {
      not requests.is_ahead(kept[j].row, kept[i].row, selection.order)
    } by {
      requests.sort_keys_follow_the_order(kept[j].row, kept[i].row, selection.order)
    }

    prove every winner in kept, loser in dropped {
      not requests.is_ahead(loser.row, winner.row, selection.order)
    }

    prove requests.leaves(
      rows_of(offered),
      rows_of(kept),
      requests.Rest { rows: rows_of(dropped) },
      selection.order,
    )
  }
}

proof fn all_are_first(kept: [Candidate], offered: [Candidate]) {
  require are_first(kept, offered, no_limit), offered.size <= no_limit
  claim is_permutation(kept, offered) and is_permutation(rows_of(kept), rows_of(offered))
}

proof fn children_are_appended(
  rows: [Row],
  more: [Row],
  parent_column: Size?,
  key: Value,
  other: Value,
) {
  require every row in more { is_child(row, parent_column, key) }
  claim children_among(rows + more, parent_column, other)
    == children_among(rows, parent_column, other) + if other == key { more } else { [] }
}
