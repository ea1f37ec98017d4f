// Runs a plan's flat queries.
import ./batches { Batch }
import ./costs { Estimate, Fallback }
import ./plans { FlatQuery, Join, Parent, Plan }
import ./requests { Selection }
import ./routes { Route }
import ./schema { Schema, Table }
import ./shortlists { Candidate }
import ./storage/store { Store }
import ./tables
import ./values { Row, Value }

// A row of a query's own table, and then one for each of its joins, or none if that found nothing.
pub type FlatRow = List<Frozen<Row>?>

// What a join has found for each key that it has sought.
type Found = Map<Value, Frozen<Row>?>

// What a flat query returned, and how.
pub data Answer {
  lists: Map<Value, List<FlatRow>>,  // one for each parent key that it was given
  estimates: List<Estimate>,         // The first is for the route that it tried first.
  fallback: Fallback?,               // if it gave up on that one
  rows_read: Int,                    // along the route that it finished
}

// Returns an answer for each of the plan's queries.
pub fn run(edit database: Store, declared: Schema, plan: Plan) -> List<Answer> {
  claim if succeeds {
    run_query.calls.size == plan.queries.size and result.size == plan.queries.size
  }

  var answers = List<Answer>()
  for query in plan.queries {
    keys: List<Value> = if query.parent is some(parent) {
      parent_keys(answers[parent.place.query], parent)
    } else {
      [batches.top_key]
    }

    answers.push(run_query(edit database, declared, query, keys))
  }

  answers
}

// Returns the value by which a row finds its children. A null is related to nothing.
pub fn key_in(row: FlatRow, parent: Parent) -> Value? {
  key = (try row[parent.place.part])[parent.relation.parent_column]
  if key is :null { none } else { key }
}

// Parents that have the same key share one list, which is only fetched once.
fn parent_keys(parents: Answer, parent: Parent) -> List<Value> {
  var keys = List<Value>()
  for _, rows in parents.lists { keys.append(rows.filter_map(row => key_in(row, parent))) }
  keys.sort_with((a, b) => a.is_before(b))
  keys.dedup()
  keys
}

fn run_query(edit database: Store, declared: Schema, query: FlatQuery, keys: [Value]) -> Answer {
  // Every parent gets a list, even with no children, and none gets more than the limit.
  claim if succeeds {
    every key in keys {
      result.lists.get(key) is some(rows)
        and rows.size <= (query.source.selection.limit else rows.size)
    }
  }

  selection = query.source.selection
  source = declared.tables[selection.table]
  parent_column = query.parent?.relation.child_column
  choices = routes.all(source, selection, parent_column)
  estimates = costs.rank(edit database, source, choices, selection, keys)
  (batch, fallback) =
    read_cheapest(edit database, source, estimates, keys, selection, parent_column)
  rows_read = batch.row_count

  // A join never drops a row, so it can wait until the limits have been applied.
  var lists = Map<Value, List<FlatRow>>(), found = query.joins.map(_ => Found())
  for key, candidates in take batch.finish() {
    invariant every _, rows in lists { rows.size <= (selection.limit else rows.size) }

    lists[key] = join_all(edit database, declared, query.joins, candidates, edit found)
  }

  Answer { lists, estimates, fallback, rows_read }
}

// Fills a batch along the first route, or along the fallback if that takes too long.
fn read_cheapest(
  edit database: Store,
  source: Table,
  estimates: [Estimate],
  keys: [Value],
  selection: Selection,
  parent_column: Size?,
) -> (Batch, Fallback?) {
  fallback = costs.fallback(estimates)
  first = estimates[0].route
  empty = Batch.new(selection, parent_column, keys)
  if read_rows(edit database, source, first, keys, empty, fallback?.after_rows) is some(batch) {
    return (batch, none)
  }

  safest = estimates[fallback?.rank else panic("a route is given up only for a fallback")].route
  batch = read_rows(edit database, source, safest, keys, Batch.new(selection, parent_column, keys))
    else panic("the fallback is never given up")
  (batch, fallback)
}

// Offers the batch the rows along a route. Returns none if there are more than `max_rows`.
pub fn read_rows(
  edit database: Store,
  source: Table,
  route: Route,
  keys: [Value],
  take batch: Batch,
  max_rows: Int? = none,
) -> Batch? {
  claim if succeeds and result is some(filled) {
    identical(filled.selection, old batch.selection)
      and every key: Value { filled.lists.has(key) == (old batch.lists).has(key) }
  }

  tree = database.tree(route.index.name)
  direction = route.early_stop?.direction else :ascending
  for number in 0..route.range_count(keys) {
    range = route.range(keys, number)
    var cursor = tree.range(edit database.file, range.low, range.high, direction), matched = 0
    while matched != route.early_stop?.limit and cursor.next(edit database.file) is some(entry) {
      if batch.row_count == max_rows { return none }

      row = if route.is_table {
        tables.decode_row(entry.value())
      } else {
        tables.indexed_row(edit database, source, entry.value())
      }

      if batch.offer(row) { matched += 1 }
    }
  }

  batch
}

// Adds its single children to each row.
fn join_all(
  edit database: Store,
  declared: Schema,
  joins: [Join],
  take candidates: List<Candidate>,
  edit found: [Found],
) -> List<FlatRow> {
  // No row is dropped, repeated or moved.
  claim if succeeds {
    result.size == (old candidates).size
      and every i, row in result { starts_with(row, (old candidates)[i].row) }
  }

  var rows = List<FlatRow>()
  for candidate in take candidates {
    var row: FlatRow = [Frozen.of(take candidate.row)]
    for number, join in joins {
      row.push(join_one(edit database, declared, join, row, edit found[number]))
    }

    rows.push(row)
  }

  rows
}

spec fn starts_with(row: FlatRow, own: Row) -> Bool {
  row.size > 0 and row[0] is some(first) and first.value == own
}

// Seeks a row's single child by its key, unless it's among those that were `found` before.
fn join_one(
  edit database: Store,
  declared: Schema,
  join: Join,
  row: FlatRow,
  edit found: Found,
) -> Frozen<Row>? {
  key = try key_in(row, join.parent)
  selection = join.source.selection
  found.get_or_insert_by(key, () => {
    child = try tables.get(edit database, declared.tables[selection.table], key.key())
    if selection.limit != 0 and selection.filter.accepts(child) { Frozen.of(child) } else { none }
  })
}
