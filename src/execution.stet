// Runs a plan's flat queries.
import ./batches { children_among, rows_of }
import ./plans { FlatQuery, Join, Parent, Plan, query_count }
import ./reading { read_cheapest, read_rows }
import ./related { list_count }
import ./requests { is_selected }
import ./schema { Schema }
import ./selecting {
  Report, Reports, Totals, ascending, has_no_repeats, select, select_totals, single_children,
}
import ./shortlists { Candidate }
import ./storage/store { Store }
import ./totals { is_total_for }
import ./values { Row, Value }

// A row of a query's own table, and then one for each of its joins, or none if that found nothing.
pub type FlatRow = List<Frozen<Row>?>

// What a flat query returned. It has a list or a total for each parent key that it was given.
pub data Answer {
  lists: Map<Value, List<FlatRow>> = Map(),
  totals: Map<Value, Value> = Map(),
  seen: ProofOnly<List<Row>>,  // the rows along the route that it finished
  report: Report,
}

pub spec fn has_key(answer: Answer, query: FlatQuery, key: Value) -> Bool {
  if query.total is none { answer.lists.has(key) } else { answer.totals.has(key) }
}

// Returns an answer for each of the plan's queries.
pub fn run(edit database: Store, declared: Schema, plan: Plan) -> List<Answer> {
  claim if succeeds {
    run_query.calls.size == plan.queries.size and result.size == plan.queries.size
  }

  claim if succeeds { read_cheapest.calls.size == query_count(plan.queries) }
  claim if succeeds { are_answers_to(plan.queries, result) }
  claim if succeeds {
    every number, call in run_query.calls {
      call.result is some(answer) and identical(answer, result[number])
    }
  }

  // No list is fetched twice, which would repeat its rows.
  claim before run_query(_, _, _, keys) { has_no_repeats(keys) }

  var answers = List<Answer>()
  for number, query in plan.queries {
    // Each query's parents have been answered before it.
    invariant are_answers_to(plan.queries[..number], answers)
    invariant read_cheapest.calls.size == query_count(plan.queries[..number])

    keys: List<Value> = if query.parent is some(parent) {
      parent_keys(answers[parent.place.query].lists, parent)
    } else {
      [copy batches.top_key]
    }

    answers.push(run_query(edit database, declared, query, keys))
  }

  answers
}

// Each query has the right lists, and has one for every parent that an earlier query returned.
pub spec fn are_answers_to(queries: [FlatQuery], answers: [Answer]) -> Bool {
  answers.size == queries.size and every number, query in queries {
    is_answer_to(query, answers[number])
      and if query.parent is some(parent) {
        parent.place.query < number
          and has_every_parent(answers[number], query, answers[parent.place.query], parent)
      } else {
        has_key(answers[number], query, batches.top_key)
      }
  }
}

pub spec fn has_every_parent(
  answer: Answer,
  query: FlatQuery,
  parents: Answer,
  parent: Parent,
) -> Bool {
  every _, rows in parents.lists {
    every row in rows {
      if key_of(row, parent) is some(key) { has_key(answer, query, key) }
    }
  }
}

// The value by which a row finds its children. A null is related to nothing.
pub spec fn key_of(row: FlatRow, parent: Parent) -> Value? {
  key = value_at(row, parent.place.part, parent.relation.parent_column)
  if key is :null { none } else { key }
}

pub spec fn value_at(row: FlatRow, part: Int, column: Int) -> Value {
  if row.get(part) is some(some(values)) { values.value.get(column) else :null } else { :null }
}

pub fn key_in(row: FlatRow, parent: Parent) -> Value? {
  claim result == key_of(row, parent)

  key = (try row[parent.place.part])[parent.relation.parent_column]
  if key is :null { none } else { key }
}

// Parents that have the same key share their children, which are only fetched once. The keys
// ascend, so that seeking them goes through a tree just once.
fn parent_keys(parents: Map<Value, List<FlatRow>>, parent: Parent) -> List<Value> {
  claim every _, rows in parents {
    every row in rows {
      if key_of(row, parent) is some(key) { result.has(key) }
    }
  }

  claim has_no_repeats(result)

  var keys = List<Value>()
  for _, rows in parents { keys.append(rows.filter_map(row => key_in(row, parent))) }
  ascending(keys)
}

fn run_query(edit database: Store, declared: Schema, query: FlatQuery, keys: [Value]) -> Answer {
  require query.total is none or query.joins.is_empty()
  claim if succeeds { read_cheapest.calls.size == query.count() }
  claim if succeeds {
    every key in keys { has_key(result, query, key) }
  }

  // Every parent gets a list, even with no children, and none gets more than the limit.
  claim if succeeds and query.total is none {
    every key in keys {
      result.lists.get(key) is some(rows)
        and rows.size <= (query.source.selection.limit else rows.size)
    }
  }

  // The lists are made from the rows of a route that was read to its end.
  claim if succeeds { is_answer_to(query, result) }
  claim if succeeds and query.count() == 1 {
    last read_rows returned some(filled) and result.seen == filled.rows
  }

  selection = query.source.selection
  parent_column = query.parent?.relation.child_column
  if query.total is some(total) {
    Totals { by_key, seen, report } =
      select_totals(edit database, declared, selection, parent_column, keys, total)
    return Answer { totals: by_key, seen, report }
  }

  var (batch, report) = select(edit database, declared, selection, parent_column, keys, none)
  seen = batch.rows
  lists = join_lists(edit database, declared, query.joins, batch.finish(), edit report.inner)
  Answer { lists, seen, report }
}

// Each parent's list or total is what a search of the rows that were read would give for it alone.
pub spec fn is_answer_to(query: FlatQuery, answer: Answer) -> Bool {
  every key, rows in answer.lists {
    children = children_among(answer.seen, query.parent?.relation.child_column, key)
    is_selected(own_parts(rows), children, query.source.selection) and have_own_parts(rows)
  }
    and every key, value in answer.totals {
      children = children_among(answer.seen, query.parent?.relation.child_column, key)
      query.total is some(total) and is_total_for(value, total, children, query.source.selection)
    }
}

pub spec fn have_own_parts(rows: [FlatRow]) -> Bool {
  every row in rows { row.size > 0 and row[0] is not none }
}

pub spec fn own_parts(rows: [FlatRow]) -> [Row] {
  rows.map(row => if row.size > 0 and row[0] is some(own) { own.value } else { [] })
}

// A join never drops a row, so it can wait until the limits have been applied.
fn join_lists(
  edit database: Store,
  declared: Schema,
  joins: [Join],
  take kept: Map<Value, List<Candidate>>,
  edit reports: Reports,
) -> Map<Value, List<FlatRow>> {
  claim if succeeds {
    read_cheapest.calls.size == joins.sum(join => list_count(join.source.selection))
  }

  claim if succeeds and read_cheapest.calls.size == 0 { read_rows never called }
  claim if succeeds {
    every key: Value { result.has(key) == (old kept).has(key) }
  }

  claim if succeeds {
    every key, rows in result {
      own_parts(rows) == rows_of((old kept)[key]) and have_own_parts(rows)
    }
  }

  var lists = Map<Value, List<FlatRow>>()
  for key, candidates in take kept { lists[key] = unjoined(candidates) }
  for join in joins {
    keys = parent_keys(lists, join.parent)
    found = single_children(edit database, declared, join.source.selection, keys, edit reports)
    for _, edit rows in lists { add_children(edit rows, join.parent, found) }
  }

  lists
}

fn unjoined(take candidates: List<Candidate>) -> List<FlatRow> {
  claim own_parts(result) == rows_of(old candidates) and have_own_parts(result)

  var rows = List<FlatRow>()
  for candidate in take candidates { rows.push([Frozen.of(take candidate.row)]) }
  rows
}

fn add_children(edit rows: [FlatRow], parent: Parent, found: Map<Value, Frozen<Row>>) {
  // No row is dropped, repeated or moved.
  claim if have_own_parts(old rows) {
    own_parts(rows) == own_parts(old rows) and have_own_parts(rows)
  }

  for edit row in rows {
    child: Frozen<Row>? = if key_in(row, parent) is some(key) { found.get(key) } else { none }
    row.push(child)
  }
}
