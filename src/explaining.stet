// Describes the flat queries behind a result.
import ./costs { Estimate, Fallback }
import ./execution { Answer }
import ./filters { Filter }
import ./plans { FlatQuery, Join, Parent, Plan }
import ./related
import ./requests { Selection }
import ./schema { Schema, Table }

pub fn describe(plan: Plan, answers: [Answer], declared: Schema) -> Text {
  var text = "{answers.size.with_noun("flat query", "flat queries")}\n"
  for number, query in plan.queries {
    text.add("\nquery {number + 1}: {query.source.path}\n")
    for line in query_lines(query, answers[number], plan, declared) { text.add("  {line}\n") }
  }

  text
}

fn query_lines(query: FlatQuery, answer: Answer, plan: Plan, declared: Schema) -> List<Text> {
  selection = query.source.selection
  source = related.widened(selection, declared)
  report = answer.report
  var lines: List<Text> = ["from {source.name}"]
  if query.parent is some(parent) {
    keys = report.key_count.with_noun("key", "keys")
    lines.push(
      "batch by {condition_for(parent, plan, declared)}, for {keys} from query {parent.place.query + 1}"
    )
  }

  if selection.filter != :all_of([]) { lines.push("where {selection.filter.spell(source)}") }
  lines.push("order by {order_of(selection, source)}")
  if selection.limit is some(limit) {
    lines.push(if query.parent is none { "limit {limit}" } else { "limit {limit} for each parent" })
  }

  if query.total is some(total) {
    lines.push("total {total.spell(source.columns[total.column].name)}")
  }

  for join in query.joins { lines.push(join_line(join, plan, declared)) }
  for rank, estimate in report.estimates {
    lines.push(verdict_on(route_of(estimate, source), rank, report.fallback))
  }

  var returned = Int(answer.totals.size)
  for _, rows in answer.lists { returned += rows.size }
  lines.push("read {report.rows_read.with_noun("row", "rows")}, returned {returned}")
  lines
}

fn verdict_on(route: Str, rank: Int, fallback: Fallback?) -> Text {
  if rank == (fallback?.rank else 0) { return "chose {route}" }
  if rank == 0 and fallback is some(used) {
    return "gave up on {route} after {used.after_rows.with_noun("row", "rows")}"
  }

  "rejected {route}"
}

fn condition_for(parent: Parent, plan: Plan, declared: Schema) -> Text {
  above = plan.source_at(parent.place)
  own = declared.tables[parent.relation.child_table].columns[parent.relation.child_column]
  theirs = declared.tables[above.selection.table].columns[parent.relation.parent_column]
  "{own.name} = {above.path}.{theirs.name}"
}

fn order_of(selection: Selection, source: Table) -> Text {
  terms = selection.order.map(term => {
    source.columns[term.column].name + if term.direction is :descending { " desc" } else { "" }
  })

  terms.join(", ")
}

fn join_line(join: Join, plan: Plan, declared: Schema) -> Text {
  selection = join.source.selection
  source = related.widened(selection, declared)
  var line =
    "join {join.source.path}: seek {source.name} on {condition_for(join.parent, plan, declared)}"
  if selection.filter != :all_of([]) { line.add(" where {selection.filter.spell(source)}") }
  if selection.limit is some(limit) { line.add(" limit {limit}") }
  line
}

fn route_of(estimate: Estimate, source: Table) -> Text {
  route = estimate.route
  var terms = List<Text>()
  for number, pin in route.pins {
    column = route.index.columns[number]
    terms.push(match pin {
      :parent_key => "{source.columns[column].name} = each key"
      :one_of(choices) => Filter.one_of(column, Set.of(choices)).spell(source)
      :equal(value) => Filter.compare(column, :equal, value).spell(source)
    })
  }

  for bound in route.bounds { terms.push(bound.spell(source)) }

  var text = if route.is_seek() {
    "seek {route.index.name} on {terms.join(" and ")}"
  } else {
    "scan {route.index.name}"
  }

  if route.early_stop is some(stop) { text.add(", {stop.direction.name} until the limit") }
  "{text} (cost {estimate.cost})"
}
