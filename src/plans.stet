// Turns a nested request into flat queries, without looking at any data.
//
// Each list in the request becomes one query, which fetches that list for all its parents at once.
// A single child is joined into the query of its parent. Two lists are never in the same query, so
// they can't multiply each other's rows. A total is a list whose query returns one value for each
// parent, and a path is a single child of which one column is shown.
import ./related { list_count }
import ./requests { Content, Field, Request, Selection }
import ./schema { Relation }
import ./totals { Total }

part proofs/plans

// A query's rows are made of parts. Part 0 is from its own table, and part n from its nth join.
pub data Place { query: Size, part: Size }

// Where the parents of some rows are, and how the two are related.
pub data Parent { place: Place, relation: Relation }

// What a query or a join reads. The path names its place in the request, as in authors.posts.
pub data Source { path: Text, selection: Selection }

pub data Join { source: Source, parent: Parent }

pub data FlatQuery { source: Source, parent: Parent?, total: Total?, joins: List<Join> = [] }

// How to put an object of the result together from the flat rows.
pub data Member { name: Text, origin: Origin }

pub type Origin =
  | column(Size)
  | joined(part: Size, members: List<Member>)
  | listed(query: Size, members: List<Member>)
  | path(part: Size, column: Size)
  | totalled(query: Size)

// Query 0 has the request's top level, and every other comes after the one that has its parents.
pub data Plan { queries: List<FlatQuery>, members: List<Member> }

pub fn Plan.source_at(self, place: Place) -> read Source {
  query = @queries[place.query]
  if place.part == 0 { query.source } else { query.joins[place.part - 1].source }
}

// The number of lists inside a request's objects, at any depth.
pub spec fn nested_list_count(request: Request) -> Int {
  request.fields.sum(field => match field.content {
    :column(_) => 0
    :children(relation, children) =>
      Int(relation.cardinality is :many) + nested_list_count(children)
  })
}

// The same, with those that are written in filters, orders, paths and the arguments of totals.
pub spec fn written_list_count(request: Request) -> Int {
  list_count(request.selection) + request.fields.sum(field => match field.content {
    :column(_) => 0
    :children(relation, children) =>
      Int(relation.cardinality is :many) + written_list_count(children)
  })
}

// A query counts for itself, and for each total that its selections use.
pub spec fn query_count(queries: [FlatQuery]) -> Int { queries.sum(query => query.count()) }

pub spec fn FlatQuery.count(self) -> Int {
  1 + list_count(@source.selection) + @joins.sum(join => list_count(join.source.selection))
}

// The first query has the request's top level, and the members have its fields.
pub spec fn is_plan_for(request: Request, plan: Plan) -> Bool {
  plan.queries.first() is some(top)
    and top.parent is none
    and identical(top.source.selection, request.selection)
    and top.total == request.total()
    and are_planned(request, plan.members, Place { query: 0, part: 0 }, plan.queries)
}

// There's a member for each field of the objects whose rows are at `place`.
pub spec fn are_planned(
  request: Request,
  members: [Member],
  place: Place,
  queries: [FlatQuery],
) -> Bool {
  members.size == request.fields.size and every i, field in request.fields {
    members[i].name == field.name and is_planned(field.content, members[i].origin, place, queries)
  }
}

// A list comes from a query, and a single child from a join, that has its parent and its selection.
pub spec fn is_planned(
  content: Content,
  origin: Origin,
  place: Place,
  queries: [FlatQuery],
) -> Bool {
  match content {
    :column(column) => origin == :column(column)
    :children(relation, children) => match origin {
      :column(_) => false
      :listed(number, inner) => children.ending is none
        and is_query_for(relation, children, place, queries, number)
        and are_planned(children, inner, Place { query: number, part: 0 }, queries)
      :joined(part, inner) => children.ending is none
        and is_join_for(relation, children, place, queries, part)
        and are_planned(children, inner, Place { query: place.query, part }, queries)
      :totalled(number) => children.ending is some(:total(_))
        and is_query_for(relation, children, place, queries, number)
      :path(part, column) =>
        children.ending == :column(column) and is_join_for(relation, children, place, queries, part)
    }
  }
}

pub spec fn is_query_for(
  relation: Relation,
  children: Request,
  place: Place,
  queries: [FlatQuery],
  number: Int,
) -> Bool {
  relation.cardinality is :many
    and queries.get(number) is some(query)
    and query.parent is some(parent)
    and parent.place == place
    and parent.relation == relation
    and identical(query.source.selection, children.selection)
    and query.total == children.total()
}

pub spec fn is_join_for(
  relation: Relation,
  children: Request,
  place: Place,
  queries: [FlatQuery],
  part: Int,
) -> Bool {
  relation.cardinality is :one
    and queries.get(place.query) is some(query)
    and query.joins.get(part - 1) is some(join)
    and join.parent.place == place
    and join.parent.relation == relation
    and identical(join.source.selection, children.selection)
}

pub fn flatten(request: Request, root_name: Str) -> Plan {
  claim result.queries.size == 1 + nested_list_count(request)
  claim query_count(result.queries) == 1 + written_list_count(request)
  claim is_plan_for(request, result)

  root = Source { path: root_name, selection: request.selection }
  var queries: List<FlatQuery> = [FlatQuery { source: root, parent: none, total: request.total() }]
  members = add_members(edit queries, request, Place { query: 0, part: 0 }, root_name)
  Plan { queries, members }
}

// Plans the fields of the objects whose rows are at `place`.
fn add_members(
  edit queries: List<FlatQuery>,
  request: Request,
  place: Place,
  path: Str,
) -> List<Member> {
  claim queries.size == old queries.size + nested_list_count(request)
  claim query_count(queries) + list_count(request.selection)
    == query_count(old queries) + written_list_count(request)
  claim has_only_grown(old queries, queries) and are_planned(request, result, place, queries)

  var members = List<Member>()
  for number, Field { name, content } in request.fields {
    invariant has_only_grown(old queries, queries) and members.size == number
    invariant every i in 0..number {
      members[i].name == request.fields[i].name
        and is_planned(request.fields[i].content, members[i].origin, place, queries)
    }

    spec earlier = queries
    origin: Origin = match content {
      :column(column) => :column(column)
      :children(relation, children) => {
        step = if children.ending is none { name } else { relation.name }
        source = Source { path: "{path}.{step}", selection: children.selection }
        child = add_source(edit queries, source, Parent { place, relation }, children.total())
        inner = add_members(edit queries, children, child, source.path)
        match (relation.cardinality, children.ending) {
          (:one, none) => :joined(child.part, inner)
          (:many, none) => :listed(child.query, inner)
          (:one, some(:column(column))) => :path(child.part, column)
          (:many, some(:total(_))) => :totalled(child.query)
          else => panic("a path has a single child, and a total has a list")
        }
      }
    }

    prove every i in 0..number {
      is_planned(request.fields[i].content, members[i].origin, place, queries)
    } by {
      stays_planned(request.fields[i].content, members[i].origin, place, earlier, queries)
    }

    members.push(Member { name, origin })
  }

  members
}

// Adds a join for a single child or a query for a list, and returns where its rows will be.
fn add_source(
  edit queries: List<FlatQuery>,
  source: Source,
  parent: Parent,
  total: Total?,
) -> Place {
  match parent.relation.cardinality {
    :one => {
      edit joins = queries[parent.place.query].joins
      joins.push(Join { source, parent })
      Place { query: parent.place.query, part: joins.size }
    }
    :many => {
      queries.push(FlatQuery { source, parent, total })
      Place { query: queries.size - 1, part: 0 }
    }
  }
}
