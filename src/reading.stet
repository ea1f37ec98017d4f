// Reads a table along a route, and offers its rows to a batch.
import ./batches { Batch }
import ./costs { Estimate, Fallback }
import ./lookups { Lookups }
import ./requests { Selection }
import ./routes { Route }
import ./schema { Table }
import ./storage/store { Store }
import ./storage/trees { Cursor, Entry }
import ./tables
import ./totals { Total }
import ./values { Row, Value }

// Fills a batch along the first route, or along the fallback if that takes too long.
pub fn read_cheapest(
  edit database: Store,
  source: Table,
  estimates: [Estimate],
  keys: [Value],
  selection: Selection,
  parent_column: Size?,
  total: Total?,
  take paths: Lookups,
) -> (Batch, Fallback?) {
  claim if succeeds { result.0.is_for(selection, parent_column, keys, total) }
  claim if succeeds {
    last read_rows returned some(filled) and result.0.rows == filled.rows
  }

  // Each try starts afresh, so no row of a route that was given up is counted twice.
  claim before read_rows(_, _, _, sought, batch, _, _) { sought == keys and batch.rows.is_empty() }

  fallback = costs.fallback(estimates)
  first = estimates[0].route
  empty = Batch.new(selection, parent_column, keys, total)
  if read_rows(edit database, source, first, keys, empty, edit paths, fallback?.after_rows)
      is some(batch) {
    return (batch, none)
  }

  safest = estimates[fallback?.rank else panic("a route is given up only for a fallback")].route
  afresh = Batch.new(selection, parent_column, keys, total)
  batch = read_rows(edit database, source, safest, keys, afresh, edit paths)
    else panic("the fallback is never given up")
  (batch, fallback)
}

// Offers the batch the rows along a route. Returns none if there are more than `max_rows`.
pub fn read_rows(
  edit database: Store,
  source: Table,
  route: Route,
  keys: [Value],
  take batch: Batch,
  edit paths: Lookups,
  max_rows: Int? = none,
) -> Batch? {
  claim if succeeds and result is some(filled) { is_for_same_parents(filled, old batch) }
  claim if succeeds and max_rows is none { result is not none }

  // It finishes every range, and the batch gets each row that's fetched, once.
  claim if succeeds and result is some(filled) {
    read_range.calls.size == route.range_count(keys)
      and not read_range returned false
      and filled.rows == old batch.rows + fetched_rows()
  }

  tree = database.tree(route.index.name)
  direction = route.early_stop?.direction else :ascending
  for number in 0..route.range_count(keys) {
    range = route.range(keys, number)
    cursor = tree.range(edit database.file, range.low, range.high, direction)
    if not read_range(edit database, source, route, cursor, edit batch, edit paths, max_rows) {
      return none
    }
  }

  batch
}

spec fn is_for_same_parents(batch: Batch, earlier: Batch) -> Bool {
  identical(batch.selection, earlier.selection)
    and batch.parent_column == earlier.parent_column
    and batch.total == earlier.total
    and every key: Value { batch.has_parent(key) == earlier.has_parent(key) }
}

spec fn fetched_rows() -> [Row] { fetch_row.calls.map(call => call.result else []) }

// Returns false if the batch would get more than `max_rows`.
fn read_range(
  edit database: Store,
  source: Table,
  route: Route,
  take cursor: Cursor,
  edit batch: Batch,
  edit paths: Lookups,
  max_rows: Int?,
) -> Bool {
  claim is_for_same_parents(batch, old batch)
  claim if succeeds and max_rows is none { result }
  claim if succeeds { batch.rows == old batch.rows + fetched_rows() }

  // It reads all of the range, unless the route may stop early and enough of its rows have matched.
  claim if succeeds and result {
    batch.row_count - old batch.row_count == (old cursor).remaining()
      or (route.early_stop is some(stop)
        and Batch.offer.calls.count(call => call.result == true) == stop.limit)
  }

  var matched = 0
  while matched != route.early_stop?.limit and cursor.next(edit database.file) is some(entry) {
    invariant batch.row_count - old batch.row_count == (old cursor).remaining() - cursor.remaining()
    invariant matched == Batch.offer.calls.count(call => call.result == true)

    if batch.row_count == max_rows { return false }
    row = fetch_row(edit database, source, route, entry, batch, edit paths)
    if batch.offer(row) { matched += 1 }
  }

  true
}

// Returns an entry's row, with the paths that the batch needs.
fn fetch_row(
  edit database: Store,
  source: Table,
  route: Route,
  entry: Entry,
  batch: Batch,
  edit paths: Lookups,
) -> Row {
  var row = if route.is_table {
    tables.decode_row(entry.value())
  } else {
    tables.indexed_row(edit database, source, entry.value())
  }

  if not paths.is_empty() {
    paths.widen(edit database, edit row, batch.has_parent_of(row))
  }

  row
}
