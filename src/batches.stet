// Deals the rows that one flat query reads out to their parents.
//
// The rows may come in any order, and may include ones that nobody wants. So how a query reads its
// table can't affect the answer, as long as no row that belongs in it is missed or read twice.
import ./requests { Selection }
import ./shortlists { Candidate, Shortlist }
import ./values { Row, Value }

const no_limit = 1 << 56

// The top level of a request is treated as the children of one parent, which has this key.
pub const top_key = Value.null

pub type Batch {
  pub readonly selection: Selection,
  pub readonly parent_column: Size?,  // which has a row's parent's key, or none at the top level
  pub readonly lists: Map<Value, Shortlist>,
}

pub fn Batch.new(selection: Selection, parent_column: Size?, keys: [Value]) -> Batch {
  var lists = Map<Value, Shortlist>()
  for key in keys { lists[key] = Shortlist.new(selection.limit else no_limit) }
  Batch { selection, parent_column, lists }
}

// Returns whether the row passed the filter and has a parent in the batch.
pub fn Batch.offer(edit self, take row: Row) -> Bool {
  if not @selection.filter.accepts(row) { return false }

  key = if @parent_column is some(column) { row[column] } else { top_key }
  edit list = @lists.get(key) else return false
  list.offer(Candidate { sort_key: @selection.sort_key(row), row })
  true
}

// Returns each parent's rows, in order.
pub fn Batch.finish(take self) -> Map<Value, List<Candidate>> {
  var finished = Map<Value, List<Candidate>>()
  for key, list in take @lists { finished[key] = list.finish() }
  finished
}
