// Turns a nested request into flat queries, without looking at any data.
//
// Each list in the request becomes one query, which fetches that list for all its parents at once.
// A single child is joined into the query of its parent. Two lists are never in the same query, so
// they can't multiply each other's rows.
import ./requests { Field, Request, Selection }
import ./schema { Relation }

// A query's rows are made of parts. Part 0 is from its own table, and part n from its nth join.
pub data Place { query: Size, part: Size }

// Where the parents of some rows are, and how the two are related.
pub data Parent { place: Place, relation: Relation }

// What a query or a join reads. The path names its place in the request, as in authors.posts.
pub data Source { path: Text, selection: Selection }

pub data Join { source: Source, parent: Parent }

pub data FlatQuery { source: Source, parent: Parent?, joins: List<Join> = [] }

// How to put an object of the result together from the flat rows.
pub data Member { name: Text, origin: Origin }

pub type Origin =
  | column(Size)
  | joined(part: Size, members: List<Member>)
  | listed(query: Size, members: List<Member>)

// Query 0 has the request's top level, and every other comes after the one that has its parents.
pub data Plan { queries: List<FlatQuery>, members: List<Member> }

pub fn Plan.source_at(self, place: Place) -> read Source {
  query = @queries[place.query]
  if place.part == 0 { query.source } else { query.joins[place.part - 1].source }
}

// The number of lists inside a request's objects, at any depth.
pub spec fn nested_list_count(request: Request) -> Int {
  request.fields.sum(field => match field.content {
    :column(_) => 0
    :children(relation, children) =>
      Int(relation.cardinality is :many) + nested_list_count(children)
  })
}

pub fn flatten(request: Request, root_name: Str) -> Plan {
  claim result.queries.size == 1 + nested_list_count(request)

  root = Source { path: root_name, selection: request.selection }
  var queries: List<FlatQuery> = [FlatQuery { source: root, parent: none }]
  members = add_members(edit queries, request, Place { query: 0, part: 0 }, root_name)
  Plan { queries, members }
}

// Plans the fields of the objects whose rows are at `place`.
fn add_members(
  edit queries: List<FlatQuery>,
  request: Request,
  place: Place,
  path: Str,
) -> List<Member> {
  claim queries.size == old queries.size + nested_list_count(request)

  var members = List<Member>()
  for Field { name, content } in request.fields {
    origin: Origin = match content {
      :column(column) => :column(column)
      :children(relation, children) => {
        source = Source { path: "{path}.{name}", selection: children.selection }
        child = add_source(edit queries, source, Parent { place, relation })
        inner = add_members(edit queries, children, child, source.path)
        if relation.cardinality is :one {
          :joined(child.part, inner)
        } else {
          :listed(child.query, inner)
        }
      }
    }

    members.push(Member { name, origin })
  }

  members
}

// Adds a join for a single child or a query for a list, and returns where its rows will be.
fn add_source(edit queries: List<FlatQuery>, source: Source, parent: Parent) -> Place {
  match parent.relation.cardinality {
    :one => {
      edit joins = queries[parent.place.query].joins
      joins.push(Join { source, parent })
      Place { query: parent.place.query, part: joins.size }
    }
    :many => {
      queries.push(FlatQuery { source, parent })
      Place { query: queries.size - 1, part: 0 }
    }
  }
}
