// Why the right plan, with the right answers, makes the right result.
part of results

pub proof fn answers_satisfy(request: Request, fetched: Fetched) {
  require is_plan_for(request, fetched.plan), are_answers_to(fetched.plan.queries, fetched.answers)
  claim fetched.satisfies(request)

  if request.total() is not none { return }
  prove every row in fetched.top_rows() {
    fetched.has_fields(request, row, 0, fetched.plan.members)
  } by {
    fields_are_right(
      fetched,
      request,
      fetched.plan.members,
      Place { query: 0, part: 0 },
      batches.top_key,
      row,
    )
  }
}

// The row is in the list that a query has for `key`.
spec fn Fetched.has_row(self, query: Int, key: values.Value, row: FlatRow) -> Bool {
  @answers.get(query) is some(answer)
    and answer.lists.get(key) is some(rows)
    and any each in rows { identical(each, row) }
}

proof fn fields_are_right(
  fetched: Fetched,
  request: Request,
  members: [Member],
  place: Place,
  key: values.Value,
  row: FlatRow,
) {
  require are_answers_to(fetched.plan.queries, fetched.answers),
    fetched.has_row(place.query, key, row)
  require are_planned(request, members, place, fetched.plan.queries)
  decreases (size_of(members), 1)
  claim fetched.has_fields(request, row, place.part, members)

  prove every i, member in members {
    fetched.has_content(request.fields[i].content, row, place.part, member)
  } by {
    content_is_right(fetched, request.fields[i].content, member, place, key, row)
  }
}

proof fn content_is_right(
  fetched: Fetched,
  content: Content,
  member: Member,
  place: Place,
  key: values.Value,
  row: FlatRow,
) {
  require are_answers_to(fetched.plan.queries, fetched.answers),
    fetched.has_row(place.query, key, row)
  require is_planned(content, member.origin, place, fetched.plan.queries)
  decreases (member_size(member), 0)
  claim fetched.has_content(content, row, place.part, member)

  :children(relation, request) = content else return
  if member.origin is :joined(part, inner) {
    fields_are_right(fetched, request, inner, Place { query: place.query, part }, key, row)
  }

  if member.origin is :totalled(_) { requests.nothing_is_selected_from_nothing(request.selection) }
  :listed(query, inner) = member.origin else return
  list = fetched.children(row, query)
  own_key = value_at(row, place.part, relation.parent_column)
  if own_key is :null {
    requests.nothing_is_selected_from_nothing(request.selection)
    return
  }

  prove every child in list { fetched.has_fields(request, child, 0, inner) } by {
    fields_are_right(fetched, request, inner, Place { query, part: 0 }, own_key, child)
  }
}
