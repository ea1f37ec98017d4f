// Why planning one field doesn't disturb those before it.
part of plans

// Queries and joins have been added, and none has changed.
spec fn has_only_grown(earlier: [FlatQuery], later: [FlatQuery]) -> Bool {
  earlier.size <= later.size and every number, query in earlier {
    identical(later[number].source, query.source)
      and later[number].parent == query.parent
      and later[number].total == query.total
      and query.joins.size <= later[number].joins.size
      and every i, join in query.joins { identical(later[number].joins[i], join) }
  }
}

proof fn stays_planned(
  content: Content,
  origin: Origin,
  place: Place,
  earlier: [FlatQuery],
  later: [FlatQuery],
) {
  require has_only_grown(earlier, later), is_planned(content, origin, place, earlier)
  claim is_planned(content, origin, place, later)

  :children(_, children) = content else return
  match origin {
    :column(_) | :path(_, _) | :totalled(_) => {}
    :listed(query, inner) => stay_planned(children, inner, Place { query, part: 0 }, earlier, later)
    :joined(part, inner) =>
      stay_planned(children, inner, Place { query: place.query, part }, earlier, later)
  }
}

proof fn stay_planned(
  request: Request,
  members: [Member],
  place: Place,
  earlier: [FlatQuery],
  later: [FlatQuery],
) {
  require has_only_grown(earlier, later), are_planned(request, members, place, earlier)
  claim are_planned(request, members, place, later)

  // This is an induction over the request, one field at a time.
  prove every i, field in request.fields {
    is_planned(field.content, members[i].origin, place, later)
  } by {
    stays_planned(field.content, members[i].origin, place, earlier, later)
  }
}
