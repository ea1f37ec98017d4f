// Deals the rows that one flat query reads out to their parents.
//
// The rows may come in any order, and may include ones that nobody wants. So how a query reads its
// table can't affect the answer, as long as no row that belongs in it is missed or read twice.
import ./filters { passes }
import ./requests { Selection, is_selected, sort_key_of }
import ./shortlists { Candidate, Shortlist, are_first }
import ./totals { Total, is_total_of }
import ./values { Row, Value }

part proofs/batches

const no_limit = 1 << 56

// The top level of a request is treated as the children of one parent, which has this key.
pub const top_key = Value.null

pub type Batch {
  pub readonly selection: Selection,
  pub readonly parent_column: Size?,  // which has a row's parent's key, or none at the top level
  pub readonly lists: Map<Value, Shortlist>,

  // If there's a total, each parent has that in place of a list, and no row is kept.
  pub readonly total: Total?,
  pub readonly totals: Map<Value, Value>,

  pub readonly rows: ProofOnly<List<Row>> = proof_only([]),  // all that it has been offered
  pub readonly row_count: Size = 0,
}
  claim @row_count == @rows.size
  claim if @total is none { @totals.is_empty() } else { @lists.is_empty() }

  // Every parent has the whole limit to itself, and is never offered another's child.
  claim every _, list in @lists { list.limit == (@selection.limit else no_limit) }
  claim every key, list in @lists {
    every candidate in list.offered { is_child(candidate.row, @parent_column, key) }
  }

  // It's offered each of its own children that passes the filter, once.
  claim every key, list in @lists {
    rows_of(list.offered)
      == children_among(@rows, @parent_column, key).filter(row => passes(row, @selection.filter))
  }
  claim every _, list in @lists { have_sort_keys(list.offered, @selection) }

  // A running total is of those same rows.
  claim if @total is some(total) {
    every key, so_far in @totals {
      is_total_of(so_far, total, passing_children(@rows, @parent_column, key, @selection))
    }
  }

spec fn passing_children(
  rows: [Row],
  parent_column: Size?,
  key: Value,
  selection: Selection,
) -> [Row] {
  children_among(rows, parent_column, key).filter(row => passes(row, selection.filter))
}

pub spec fn rows_of(candidates: [Candidate]) -> [Row] { candidates.map(candidate => candidate.row) }

spec fn have_sort_keys(candidates: [Candidate], selection: Selection) -> Bool {
  every candidate in candidates {
    candidate.sort_key == sort_key_of(candidate.row, selection.order)
  }
}

pub spec fn children_among(rows: [Row], parent_column: Size?, key: Value) -> [Row] {
  rows.filter(row => is_child(row, parent_column, key))
}

pub spec fn is_child(row: Row, parent_column: Size?, key: Value) -> Bool {
  if parent_column is some(column) { row.get(column) == key } else { key == top_key }
}

pub fn Batch.new(
  selection: Selection,
  parent_column: Size?,
  keys: [Value],
  total: Total? = none,
) -> Batch {
  require total is none or selection.limit is none  // A limit needs the rows themselves.
  claim identical(result.selection, selection) and result.parent_column == parent_column
  claim result.total == total and every key in keys { result.has_parent(key) }
  claim every _, list in result.lists { list.offered.is_empty() }
  claim result.rows.is_empty()

  var lists = Map<Value, Shortlist>(), totals = Map<Value, Value>()
  if total is some(wanted) {
    for key in keys { totals[key] = wanted.of_nothing() }
  } else {
    for key in keys { lists[key] = Shortlist.new(selection.limit else no_limit) }
  }

  Batch { selection, parent_column, lists, total, totals }
}

pub spec fn Batch.is_for(
  self,
  selection: Selection,
  parent_column: Size?,
  keys: [Value],
  total: Total?,
) -> Bool {
  identical(@selection, selection)
    and @parent_column == parent_column
    and @total == total
    and every key in keys { @has_parent(key) }
}

pub fn Batch.has_parent(self, key: Value) -> Bool {
  if @total is none { @lists.has(key) } else { @totals.has(key) }
}

pub fn Batch.has_parent_of(self, row: Row) -> Bool {
  @has_parent(if @parent_column is some(column) { row[column] } else { top_key })
}

// Returns whether the row passed the filter and has a parent in the batch. It's inline because a
// scan calls it for every row.
pub inline fn Batch.offer(edit self, take row: Row) -> Bool {
  claim identical(@selection, old @selection) and @parent_column == old @parent_column
  claim @total == old @total and every key: Value { @has_parent(key) == (old self).has_parent(key) }
  claim @rows == old @rows + [old row]
  claim result
    == (passes(old row, @selection.filter)
      and any key: Value { @has_parent(key) and is_child(old row, @parent_column, key) })

  spec earlier = @rows
  @rows = proof_only(@rows + [row])
  @row_count += 1
  if not @selection.filter.accepts(row) { return false }

  key = if @parent_column is some(column) { row[column] } else { top_key }
  if @total is some(total) {
    edit so_far = @totals.get(key) else return false
    total.add(
      edit so_far,
      row,
      proof_only(passing_children(earlier, @parent_column, key, @selection)),
    )
    return true
  }

  edit list = @lists.get(key) else return false
  list.offer(Candidate { sort_key: @selection.sort_key(row), row })
  true
}

pub fn Batch.offer_all(edit self, take rows: List<Row>) {
  claim identical(@selection, old @selection) and @parent_column == old @parent_column
  claim @total == old @total and every key: Value { @has_parent(key) == (old self).has_parent(key) }
  claim @rows == old @rows + old rows

  for row in take rows { _ = @offer(row) }
}

// Returns each parent's rows, in order.
pub fn Batch.finish(take self) -> Map<Value, List<Candidate>> {
  claim every _, rows in result { rows.size <= (old @selection.limit else rows.size) }
  claim every key, list in old @lists {
    result.has(key) and are_first(result[key], list.offered, list.limit)
  }

  claim every key: Value { result.has(key) == (old @lists).has(key) }

  // Each gets what a search of all the rows for that parent alone would give.
  claim every key, kept in result {
    is_selected(rows_of(kept), children_among(old @rows, old @parent_column, key), old @selection)
  }

  spec batch = self
  var finished = Map<Value, List<Candidate>>()
  for key, list in take @lists { finished[key] = list.finish() }
  prove every key, kept in finished {
    is_selected(
      rows_of(kept),
      children_among(batch.rows, batch.parent_column, key),
      batch.selection,
    )
  } by {
    first_are_selected(
      kept,
      batch.lists[key].offered,
      children_among(batch.rows, batch.parent_column, key),
      batch.selection,
    )
  }

  finished
}

// Returns all the parents' rows together.
pub fn Batch.into_rows(take self) -> List<Row> {
  require @selection.limit is none
  claim every key, _ in old @lists {
    is_permutation(
      children_among(result, old @parent_column, key),
      passing_children(old @rows, old @parent_column, key, old @selection),
    )
  }

  spec batch = self
  var lists = @finish(), rows = List<Row>()
  spec finished = lists
  prove every key, kept in finished {
    is_permutation(rows_of(kept), rows_of(batch.lists[key].offered))
      and every row in rows_of(kept) { is_child(row, batch.parent_column, key) }
  } by {
    all_are_first(kept, batch.lists[key].offered)
  }

  for key, edit kept in lists {
    invariant every other, list in finished {
      children_among(rows, batch.parent_column, other)
        == if _rest.has(other) { [] } else { rows_of(list) }
    }

    more = into_rows(replace(edit kept, []))
    prove more == rows_of(finished[key])
    prove every other, _ in finished {
      children_among(rows + more, batch.parent_column, other)
        == children_among(rows, batch.parent_column, other) + if other == key { more } else { [] }
    } by {
      children_are_appended(rows, more, batch.parent_column, key, other)
    }

    rows.append(more)
  }

  rows
}

fn into_rows(take candidates: List<Candidate>) -> List<Row> {
  claim result == rows_of(old candidates)

  var rows = List<Row>()
  for candidate in take candidates { rows.push(take candidate.row) }
  rows
}

pub fn Batch.finish_totals(take self) -> Map<Value, Value> {
  claim identical(result, old @totals)
  claim if old @total is some(total) {
    every key, value in result {
      is_total_of(
        value,
        total,
        passing_children(old @rows, old @parent_column, key, old @selection),
      )
    }
  }

  take @totals
}

// Returns the total of each parent's rows.
pub fn totals_of(lists: Map<Value, List<Candidate>>, total: Total) -> Map<Value, Value> {
  claim every key: Value { result.has(key) == lists.has(key) }
  claim every key, value in result { is_total_of(value, total, rows_of(lists[key])) }

  var totals = Map<Value, Value>()
  for key, kept in lists {
    var so_far = total.of_nothing()
    for number, candidate in kept {
      invariant is_total_of(so_far, total, rows_of(kept[..number]))

      total.add(edit so_far, candidate.row, proof_only(rows_of(kept[..number])))
    }

    totals[key] = so_far
  }

  totals
}
