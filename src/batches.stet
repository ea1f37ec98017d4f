// Deals the rows that one flat query reads out to their parents.
//
// The rows may come in any order, and may include ones that nobody wants. So how a query reads its
// table can't affect the answer, as long as no row that belongs in it is missed or read twice.
import ./requests { Selection }
import ./shortlists { Candidate, Shortlist, are_first }
import ./values { Row, Value }

const no_limit = 1 << 56

// The top level of a request is treated as the children of one parent, which has this key.
pub const top_key = Value.null

pub type Batch {
  pub readonly selection: Selection,
  pub readonly parent_column: Size?,  // which has a row's parent's key, or none at the top level
  pub readonly lists: Map<Value, Shortlist>,
  pub readonly row_count: Int = 0,  // how many rows it has been offered
}
  // Every parent has the whole limit to itself, and is never offered another's child.
  claim every _, list in @lists { list.limit == (@selection.limit else no_limit) }
  claim every key, list in @lists {
    every candidate in list.offered { is_child(candidate.row, @parent_column, key) }
  }

pub spec fn is_child(row: Row, parent_column: Size?, key: Value) -> Bool {
  if parent_column is some(column) { row.get(column) == key } else { key == top_key }
}

pub fn Batch.new(selection: Selection, parent_column: Size?, keys: [Value]) -> Batch {
  claim identical(result.selection, selection) and result.parent_column == parent_column
  claim every key in keys { result.lists.has(key) }
  claim every _, list in result.lists { list.offered.is_empty() }

  var lists = Map<Value, Shortlist>()
  for key in keys { lists[key] = Shortlist.new(selection.limit else no_limit) }
  Batch { selection, parent_column, lists }
}

// Returns whether the row passed the filter and has a parent in the batch.
pub fn Batch.offer(edit self, take row: Row) -> Bool {
  claim identical(@selection, old @selection) and @parent_column == old @parent_column
  claim every key: Value { @lists.has(key) == (old @lists).has(key) }

  // A row that passes the filter is offered to its parent, and no other list changes.
  claim every key, before in old @lists {
    if @selection.filter.accepts(old row) and is_child(old row, @parent_column, key) {
      @lists[key].offered
        == before.offered + [Candidate { sort_key: @selection.sort_key(old row), row: old row }]
    } else {
      @lists[key].offered == before.offered
    }
  }

  @row_count += 1
  if not @selection.filter.accepts(row) { return false }

  key = if @parent_column is some(column) { row[column] } else { top_key }
  edit list = @lists.get(key) else return false
  list.offer(Candidate { sort_key: @selection.sort_key(row), row })
  true
}

// Returns each parent's rows, in order.
pub fn Batch.finish(take self) -> Map<Value, List<Candidate>> {
  claim every _, rows in result { rows.size <= (old @selection.limit else rows.size) }
  claim every key, list in old @lists {
    result.has(key) and are_first(result[key], list.offered, list.limit)
  }

  var finished = Map<Value, List<Candidate>>()
  for key, list in take @lists { finished[key] = list.finish() }
  finished
}
