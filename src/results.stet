// What the nested result is, given the rows of the flat queries. Only claims use this.
import ./batches
import ./execution { Answer, FlatRow, are_answers_to, have_own_parts, key_of, own_parts, value_at }
import ./plans { Member, Origin, Place, Plan, are_planned, is_plan_for, is_planned }
import ./requests { Content, Request, is_selected }
import ./schema { Relation }
import ./totals { is_total_for }
import ./values { Row, Value, value_json }

part proofs/results

pub spec data Fetched { plan: Plan, answers: List<Answer> }

pub spec fn Fetched.top_rows(self) -> [FlatRow] {
  @answers.first()?.lists.get(batches.top_key) else []
}

// The rows that a query has for one parent. The parent's other lists have no say in them.
pub spec fn Fetched.children(self, row: FlatRow, query: Int) -> [FlatRow] {
  parent = @plan.queries.get(query)?.parent else return []
  key = key_of(row, parent) else return []
  @answers.get(query)?.lists.get(key) else []
}

// The total that a query has for one parent.
pub spec fn Fetched.total(self, row: FlatRow, query: Int) -> Value {
  flat = @plan.queries.get(query) else return :null
  (some(parent), some(total)) = (flat.parent, flat.total) else return :null
  key = key_of(row, parent) else return total.of_nothing()
  @answers.get(query)?.totals.get(key) else :null
}

pub spec fn Fetched.top_total(self) -> Value {
  @answers.first()?.totals.get(batches.top_key) else :null
}

// Every list and total in the result, at any depth, is what a search for its parent alone would
// give, among the rows that its flat query read.
pub spec fn Fetched.satisfies(self, request: Request) -> Bool {
  top = @answers.first() else return false
  match request.total() {
    some(total) => is_total_for(@top_total(), total, top.seen, request.selection)
    none => @is_list_for(request, @top_rows(), top.seen, @plan.members)
  }
}

spec fn Fetched.is_list_for(
  self,
  request: Request,
  list: [FlatRow],
  searched: [Row],
  members: [Member],
) -> Bool {
  decreases (size_of(members), 2)

  is_selected(own_parts(list), searched, request.selection)
    and have_own_parts(list)
    and every row in list { @has_fields(request, row, 0, members) }
}

spec fn Fetched.has_fields(
  self,
  request: Request,
  row: FlatRow,
  part: Int,
  members: [Member],
) -> Bool {
  decreases (size_of(members), 1)

  members.size == request.fields.size and every i, member in members {
    member.name == request.fields[i].name
      and @has_content(request.fields[i].content, row, part, member)
  }
}

// This says nothing about which row a single child has, but does cover the lists inside it.
spec fn Fetched.has_content(
  self,
  content: Content,
  row: FlatRow,
  part: Int,
  member: Member,
) -> Bool {
  decreases (member_size(member), 0)

  match (content, member.origin) {
    (:column(asked), :column(given)) => asked == given
    (:children(relation, request), :joined(child_part, inner)) =>
      relation.cardinality is :one and @has_fields(request, row, child_part, inner)
    (:children(relation, request), :listed(query, inner)) => relation.cardinality is :many
      and @answers.get(query) is some(answer)
      and @is_list_for(
        request,
        @children(row, query),
        related(answer.seen, relation, row, part),
        inner,
      )
    (:children(relation, request), :path(_, column)) =>
      relation.cardinality is :one and request.ending == :column(column)
    (:children(relation, request), :totalled(query)) => relation.cardinality is :many
      and request.total() is some(total)
      and @answers.get(query) is some(answer)
      and is_total_for(
        @total(row, query),
        total,
        related(answer.seen, relation, row, part),
        request.selection,
      )
    else => false
  }
}

spec fn related(rows: [Row], relation: Relation, parent: FlatRow, part: Int) -> [Row] {
  key = value_at(parent, part, relation.parent_column)
  if key is :null { [] } else { rows.filter(row => row.get(relation.child_column) == key) }
}

pub spec fn Fetched.json(self) -> [u8] {
  if @plan.queries.first()?.total is not none { return value_json(@top_total()) + "\n".bytes }
  @list_json(@top_rows(), @plan.members, 0) + "\n".bytes
}

// A list has one object for each of its rows, on a line of its own.
pub spec fn Fetched.list_json(self, rows: [FlatRow], members: [Member], depth: Int) -> [u8] {
  decreases (size_of(members), 4, 0)

  if rows.is_empty() { return "[]".bytes }
  "[".bytes + @items_json(rows, members, depth + 1) + new_line(depth) + "]".bytes
}

pub spec fn Fetched.items_json(self, rows: [FlatRow], members: [Member], depth: Int) -> [u8] {
  decreases (size_of(members), 3, rows.size)

  row = rows.last() else return []
  item = new_line(depth) + @object_json(row, 0, members, depth)
  if rows.size == 1 {
    item
  } else {
    @items_json(rows[..rows.size - 1], members, depth) + ",".bytes + item
  }
}

pub spec fn new_line(depth: Int) -> [u8] { "\n".bytes + repeated_byte(' ', 2 * depth) }

// An object has each of its members once, whatever the others hold.
pub spec fn Fetched.object_json(
  self,
  row: FlatRow,
  part: Int,
  members: [Member],
  depth: Int,
) -> [u8] {
  decreases (size_of(members), 2, 0)

  if row.get(part) is not some(some(_)) { return "null".bytes }
  `{`.bytes + @members_json(row, part, members, members.size, depth) + "}".bytes
}

// Just the first `count` of them.
pub spec fn Fetched.members_json(
  self,
  row: FlatRow,
  part: Int,
  members: [Member],
  count: Int,
  depth: Int,
) -> [u8] {
  decreases (size_of(members), 1, max(count, 0))

  member = members.get(count - 1) else return []
  item = @member_json(row, part, member, depth)
  if count == 1 {
    item
  } else {
    @members_json(row, part, members, count - 1, depth) + ", ".bytes + item
  }
}

spec fn Fetched.member_json(self, row: FlatRow, part: Int, member: Member, depth: Int) -> [u8] {
  decreases (member_size(member), 0, 0)

  value = match member.origin {
    :column(column) => value_json(value_at(row, part, column))
    :joined(child_part, inner) => @object_json(row, child_part, inner, depth)
    :listed(query, inner) => @list_json(@children(row, query), inner, depth)
    :path(child_part, column) => value_json(value_at(row, child_part, column))
    :totalled(query) => value_json(@total(row, query))
  }

  `"`.bytes + member.name.bytes + `": `.bytes + value
}

spec fn size_of(members: [Member]) -> Int {
  claim result >= 0 and every member in members { member_size(member) <= result }

  members.sum(member => member_size(member))
}

spec fn member_size(member: Member) -> Int {
  claim result > 0

  match member.origin {
    :column(_) | :path(_, _) | :totalled(_) => 1
    :joined(_, inner) | :listed(_, inner) => 1 + size_of(inner)
  }
}
