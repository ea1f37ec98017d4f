// Describes the flat queries behind a result.
import ./costs { Estimate, Fallback }
import ./execution { Answer }
import ./filters { Filter }
import ./plans { Parent, Plan, Source }
import ./related
import ./requests { OrderTerm, Selection }
import ./schema { Relation, Schema, Table }
import ./selecting { Report, Reports }
import ./totals { Total }

// Each query has a number, from 1, and comes before those for the totals that it needed.
type Description { declared: read Schema, queries: List<List<Text>> = [] }

// How some rows are related to their parents, and the number of the query that has those.
type Link { relation: Relation, path: Text, table: Size, query: Int }

pub fn describe(plan: Plan, answers: [Answer], declared: Schema) -> Text {
  var description = Description { declared }, numbers = List<Int>()
  for index, query in plan.queries {
    answer = answers[index]
    link = query.parent.map(parent => link_to(parent, plan, numbers))
    number = description.start_query(query.source, link, query.total, answer.report)
    numbers.push(number)
    for join in query.joins {
      above = link_to(join.parent, plan, numbers)
      description.add_child(
        "join {join.source.path}: seek",
        join.source,
        above,
        answer.report.inner,
      )
    }

    var returned = Int(answer.totals.size)
    for _, rows in answer.lists { returned += rows.size }
    description.finish_query(number, query.source.selection, answer.report, returned)
  }

  var text = "{description.queries.size.with_noun("flat query", "flat queries")}\n"
  for lines in description.queries { text.add("\n{lines.join("\n  ")}\n") }
  text
}

fn link_to(parent: Parent, plan: Plan, numbers: [Int]) -> Link {
  above = plan.source_at(parent.place)
  Link {
    relation: parent.relation,
    path: above.path,
    table: above.selection.table,
    query: numbers[parent.place.query],
  }
}

fn Description.add_line(edit self, number: Int, take line: Text) { @queries[number - 1].push(line) }

// Says what a query was asked, and returns its number.
fn Description.start_query(
  edit self,
  asked: Source,
  link: Link?,
  total: Total?,
  report: Report,
) -> Int {
  number = @queries.size + 1
  selection = asked.selection
  source = related.widened(selection, @declared)
  var lines: List<Text> = ["query {number}: {asked.path}", "from {source.name}"]
  if link is some(above) {
    keys = report.key_count.with_noun("key", "keys")
    lines.push("batch by {above.condition(@declared)}, for {keys} from query {above.query}")
  }

  (filter, after) = selection.filter.where_and_after()
  if filter != :all_of([]) { lines.push("where {filter.spell(source)}") }
  if after is some(position) {
    lines.push("order by {order_of(position.marks.map(mark => mark.term), source)}")
    lines.push(position.spell())
  } else {
    lines.push("order by {order_of(selection.order, source)}")
  }

  if selection.limit is some(limit) {
    lines.push(if link is none { "limit {limit}" } else { "limit {limit} for each parent" })
  }

  if total is some(wanted) {
    lines.push("total {wanted.spell(source.columns[wanted.column].name)}")
  }

  @queries.push(lines)
  @add_related(number, asked, report.inner)
  number
}

// Says how it read its table.
fn Description.finish_query(
  edit self,
  number: Int,
  selection: Selection,
  report: Report,
  returned: Int,
) {
  for rank, estimate in report.estimates {
    route = route_of(estimate, @declared.tables[selection.table])
    @add_line(number, verdict_on(route, rank, report.fallback))
  }

  @add_line(number, "read {report.rows_read.with_noun("row", "rows")}, returned {returned}")
}

// Says where a query gets the paths and totals of one of its selections.
fn Description.add_related(edit self, number: Int, above: Source, reports: Reports) {
  for wanted in above.selection.related {
    source = Source { path: "{above.path}.{wanted.relation.name}", selection: wanted.selection }
    link = Link {
      relation: wanted.relation,
      path: above.path,
      table: above.selection.table,
      query: number,
    }

    match wanted.ending {
      :column(_) => @add_child("look up {source.path} in", source, link, reports)
      :total(total) => {
        report = reports[wanted.offset]
        inner = @start_query(source, link, total, report)
        @finish_query(inner, wanted.selection, report, report.key_count)
        @add_line(number, "take {wanted.column.name} from query {inner}")
      }
    }
  }
}

// Says how a query finds a single child.
fn Description.add_child(edit self, start: Str, child: Source, link: Link, reports: Reports) {
  selection = child.selection
  source = related.widened(selection, @declared)
  var line = "{start} {source.name} on {link.condition(@declared)}"
  if selection.filter != :all_of([]) { line.add(" where {selection.filter.spell(source)}") }
  if selection.limit is some(limit) { line.add(" limit {limit}") }
  @add_line(link.query, line)
  @add_related(link.query, child, reports)
}

fn verdict_on(route: Str, rank: Int, fallback: Fallback?) -> Text {
  if rank == (fallback?.rank else 0) { return "chose {route}" }
  if rank == 0 and fallback is some(used) {
    return "gave up on {route} after {used.after_rows.with_noun("row", "rows")}"
  }

  "rejected {route}"
}

fn Link.condition(self, declared: Schema) -> Text {
  own = declared.tables[@relation.child_table].columns[@relation.child_column]
  theirs = declared.tables[@table].columns[@relation.parent_column]
  "{own.name} = {@path}.{theirs.name}"
}

fn order_of(order: [OrderTerm], source: Table) -> Text {
  terms = order.map(term => {
    source.columns[term.column].name + if term.direction is :descending { " desc" } else { "" }
  })

  terms.join(", ")
}

fn route_of(estimate: Estimate, source: Table) -> Text {
  route = estimate.route
  var terms = List<Text>()
  for number, pin in route.pins {
    column = route.index.columns[number]
    terms.push(match pin {
      :parent_key => "{source.columns[column].name} = each key"
      :one_of(choices) => Filter.one_of(column, Set.of(choices)).spell(source)
      :equal(value) => Filter.compare(column, :equal, value).spell(source)
    })
  }

  for bound in route.bounds { terms.push(bound.spell(source)) }

  var text = "{if route.is_seek() { "seek" } else { "scan" }} {route.index.name}"
  if not terms.is_empty() { text.add(" on {terms.join(" and ")}") }
  if route.start is some(start) { text.add(" {start.position.spell()}") }
  if route.early_stop is some(stop) { text.add(", {stop.direction.name} until the limit") }
  "{text} (cost {estimate.cost})"
}
