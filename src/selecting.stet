// Gets the rows or the totals of one selection, for all its parents at once.
//
// Each total in a selection takes a flat query of its own, which runs once for all the rows that
// need it, even if there are none.
import ./batches { Batch, children_among }
import ./costs { Estimate, Fallback }
import ./filters { Filter, passes }
import ./lookups { Lookups, conditions_without_totals }
import ./reading { read_cheapest, read_rows }
import ./related { Related, list_count, uses_totals }
import ./requests { Selection }
import ./routes
import ./schema { Schema }
import ./shortlists { Candidate }
import ./storage/store { Store }
import ./tables
import ./totals { Total, is_total_for }
import ./values { Row, Value }

// How a flat query went.
pub data Report {
  key_count: Size,
  estimates: List<Estimate>,  // The first is for the route that it tried first.
  fallback: Fallback?,        // if it gave up on that one
  rows_read: Int,             // along the route that it finished
  inner: Reports = Map(),
}

// The reports on the totals that a query needed, by where each is written.
pub type Reports = Map<Size, Report>

pub data Totals { by_key: Map<Value, Value>, seen: ProofOnly<List<Row>>, report: Report }

// Runs the flat query for a total, and those for the totals that it uses.
pub fn select_totals(
  edit database: Store,
  declared: Schema,
  selection: Selection,
  parent_column: Size?,
  keys: [Value],
  total: Total,
) -> Totals {
  claim if succeeds { read_cheapest.calls.size == 1 + list_count(selection) }
  claim if succeeds {
    every key in keys { result.by_key.has(key) }
  }

  // Each parent's total is that of the list that a search for it alone would give.
  claim if succeeds {
    every key, value in result.by_key {
      is_total_for(value, total, children_among(result.seen, parent_column, key), selection)
    }
  }

  claim if succeeds and list_count(selection) == 0 {
    last read_rows returned some(filled) and result.seen == filled.rows
  }

  if selection.limit is none {
    (batch, report) = select(edit database, declared, selection, parent_column, keys, total)
    seen = batch.rows
    return Totals { by_key: batch.finish_totals(), seen, report }
  }

  // An argument that's a path or a total is the last column, and can wait for the limit.
  var first_rows = copy selection
  argument = if total.is_of_related { first_rows.related.pop() } else { none }
  var (batch, report) = select(edit database, declared, first_rows, parent_column, keys, none)
  seen = batch.rows
  var kept = batch.finish()
  if argument is some(last) {
    add_argument(edit database, declared, last.value, edit kept, edit report.inner)
  }

  Totals { by_key: batches.totals_of(kept, total), seen, report }
}

fn add_argument(
  edit database: Store,
  declared: Schema,
  argument: Related,
  edit kept: Map<Value, List<Candidate>>,
  edit reports: Reports,
) {
  claim if succeeds { read_cheapest.calls.size == argument.list_count() }
  claim if succeeds and argument.list_count() == 0 { read_rows never called }
  claim every key: Value { kept.has(key) == (old kept).has(key) }

  link = argument.relation.parent_column
  var links = List<Value>()
  for _, candidates in kept {
    links.append(candidates.map(candidate => candidate.row[link]))
  }

  found = related_values(edit database, declared, argument, links, edit reports)
  for _, edit candidates in kept {
    for edit candidate in candidates { candidate.row.push(found[candidate.row[link]]) }
  }
}

// Runs the flat query for a selection, and those for the totals that it uses.
pub fn select(
  edit database: Store,
  declared: Schema,
  selection: Selection,
  parent_column: Size?,
  keys: [Value],
  total: Total?,
) -> (Batch, Report) {
  claim if succeeds { read_cheapest.calls.size == 1 + list_count(selection) }
  claim if succeeds { result.0.is_for(selection, parent_column, keys, total) }

  // The batch has the rows of a route that was read to its end.
  claim if succeeds and list_count(selection) == 0 {
    last read_rows returned some(filled) and result.0.rows == filled.rows
  }

  // Or it has those that were gathered from one, each once.
  claim if succeeds and list_count(selection) > 0 {
    any gather(_, _, _, _, _, sought) returned gathered {
      sought == keys
        and differ_only_after(
          gathered.0,
          result.0.rows,
          declared.tables[selection.table].columns.size,
        )
    }
  }

  if not uses_totals(selection) {
    return fill_batch(edit database, declared, selection, parent_column, keys, total)
  }

  // A total takes one query for all the rows that need it, so those are gathered first. No limit
  // can apply until it's known which of them pass.
  screen = conditions_without_totals(selection, declared)
  var (rows, report) = gather(edit database, declared, selection, screen, parent_column, keys)
  add_totals(edit database, declared, selection, edit rows, edit report.inner)

  var batch = Batch.new(selection, parent_column, keys, total)
  batch.offer_all(rows)
  (batch, report)
}

spec fn differ_only_after(rows: [Row], others: [Row], width: Int) -> Bool {
  rows.size == others.size
    and every i, row in rows, column in 0..width { row.get(column) == others[i].get(column) }
}

// Returns the parents' children that pass `screen`, with their paths.
fn gather(
  edit database: Store,
  declared: Schema,
  selection: Selection,
  screen: Filter,
  parent_column: Size?,
  keys: [Value],
) -> (List<Row>, Report) {
  claim if succeeds { read_cheapest.calls.size == 1 }

  // Each parent has every one of those on a route that was read to its end, once.
  claim if succeeds {
    last read_rows returned some(filled) and every key in keys {
      is_permutation(
        children_among(result.0, parent_column, key),
        children_among(filled.rows, parent_column, key).filter(row => passes(row, screen)),
      )
    }
  }

  screened = Selection { table: selection.table, filter: screen, related: selection.related }
  (batch, report) = fill_batch(edit database, declared, screened, parent_column, keys, none)
  (batch.into_rows(), report)
}

// Fills in the columns that need a flat query, which lookups have left null.
fn add_totals(
  edit database: Store,
  declared: Schema,
  selection: Selection,
  edit rows: [Row],
  edit reports: Reports,
) {
  claim if succeeds { read_cheapest.calls.size == list_count(selection) }
  claim if succeeds and list_count(selection) == 0 { read_rows never called }
  claim if succeeds {
    differ_only_after(old rows, rows, declared.tables[selection.table].columns.size)
  }

  width = declared.tables[selection.table].columns.size
  for number, wanted in selection.related {
    if not wanted.value.needs_query() { continue }
    link = wanted.relation.parent_column
    found = related_values(
      edit database,
      declared,
      wanted.value,
      rows.map(row => row[link]),
      edit reports,
    )
    for edit row in rows { row[width + number] = found[row[link]] }
  }
}

// Returns a path's or total's value for each of the values by which rows link to it.
fn related_values(
  edit database: Store,
  declared: Schema,
  wanted: Related,
  take links: List<Value>,
  edit reports: Reports,
) -> Map<Value, Value> {
  claim if succeeds { read_cheapest.calls.size == wanted.list_count() }
  claim if succeeds and wanted.list_count() == 0 { read_rows never called }

  links.retain(link => link is not :null)
  keys = ascending(links)
  match wanted.ending {
    :column(column) => {
      children = single_children(edit database, declared, wanted.selection, keys, edit reports)
      var found =
        Map.of(keys, key => (key, children.get(key).map(child => child[column]) else :null))
      found[:null] = :null
      found
    }
    :total(total) => {
      parent_column = wanted.relation.child_column
      var found =
        select_totals(edit database, declared, wanted.selection, parent_column, keys, total)
      reports[wanted.offset] = take found.report
      found.by_key[:null] = total.of_nothing()
      take found.by_key
    }
  }
}

// Chooses a route through the selection's table, and reads it.
fn fill_batch(
  edit database: Store,
  declared: Schema,
  selection: Selection,
  parent_column: Size?,
  keys: [Value],
  total: Total?,
) -> (Batch, Report) {
  claim if succeeds { read_cheapest.calls.size == 1 }
  claim if succeeds { result.0.is_for(selection, parent_column, keys, total) }
  claim if succeeds {
    last read_rows returned some(filled) and result.0.rows == filled.rows
  }

  source = declared.tables[selection.table]
  choices = routes.all(source, selection, parent_column)
  estimates = costs.rank(edit database, source, choices, selection, keys)
  paths = Lookups.new(selection, declared)
  (batch, fallback) =
    read_cheapest(edit database, source, estimates, keys, selection, parent_column, total, paths)
  report = Report { key_count: keys.size, estimates, fallback, rows_read: batch.row_count }
  (batch, report)
}

// Returns the child for each of the keys that has one.
pub fn single_children(
  edit database: Store,
  declared: Schema,
  selection: Selection,
  keys: [Value],
  edit reports: Reports,
) -> Map<Value, Frozen<Row>> {
  claim if succeeds { read_cheapest.calls.size == list_count(selection) }
  claim if succeeds and list_count(selection) == 0 { read_rows never called }

  source = declared.tables[selection.table]
  screen = conditions_without_totals(selection, declared)
  var rows = List<Row>(), paths = Lookups.new(selection, declared)
  for key in keys {
    var child = tables.get(edit database, source, key.key()) else continue
    paths.widen(edit database, edit child)
    if screen.accepts(child) { rows.push(child) }
  }

  add_totals(edit database, declared, selection, edit rows, edit reports)
  var found = Map<Value, Frozen<Row>>()
  for child in take rows {
    key = child[source.key]
    if selection.takes_child(child) { found[key] = Frozen.of(child) }
  }

  found
}

pub spec fn has_no_repeats(keys: [Value]) -> Bool {
  every j in 0..keys.size, i in 0..j { keys[i] != keys[j] }
}

// Returns each key once, in order.
pub fn ascending(take keys: List<Value>) -> List<Value> {
  claim has_no_repeats(result) and every key in old keys { result.has(key) }

  keys.sort_with((a, b) => a.is_before(b))
  keys.dedup()
  prove every i in 1..keys.size { values.precedes(keys[i - 1], keys[i]) } by {
    values.only_equals_tie(keys[i - 1], keys[i])
  }

  keys
}
