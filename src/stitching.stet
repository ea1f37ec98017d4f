// Puts the rows of the flat queries together as nested JSON.
//
// Parents may share a list, so the result can be far larger than the rows. It's written out in
// pieces, and never held whole.
import io
import ./batches
import ./execution { Answer, FlatRow }
import ./plans { Member, Plan }
import ./results { Fetched, new_line }
import ./values { Value }

const piece_bytes = 1 << 16

type Stitcher { plan: read Plan, answers: [Answer], unwritten: Text = "" }

spec fn Stitcher.fetched(self) -> Fetched { Fetched { plan: @plan, answers: @answers } }

// All output goes through here, so that claims can say what it was.
fn send(piece: [u8], write: fn([u8]) fails io.Error) -> ProofOnly<List<u8>> {
  claim if succeeds { result == piece }

  write(piece)
  proof_only(piece)
}

spec fn sent() -> [u8] { send.calls.flat_map(call => call.result else []) }

// Each item of a list is on a line of its own.
pub fn write_json(plan: Plan, answers: [Answer], write: fn([u8]) fails io.Error) {
  claim if succeeds { sent() == Fetched { plan, answers }.json() }

  var stitcher = Stitcher { plan, answers }
  if plan.queries[0].total is none {
    stitcher.add_list(answers[0].lists[batches.top_key], plan.members, 0, write)
  } else {
    answers[0].totals[batches.top_key].add_json(edit stitcher.unwritten)
  }

  _ = send(stitcher.unwritten + "\n", write)
}

fn Stitcher.add_list(
  edit self,
  rows: [FlatRow],
  members: [Member],
  depth: Int,
  write: fn([u8]) fails io.Error,
) {
  claim identical(@fetched(), old @fetched())
  claim if succeeds {
    sent() + @unwritten.bytes == old @unwritten.bytes + @fetched().list_json(rows, members, depth)
  }

  @unwritten.add("[")
  for index, row in rows {
    invariant sent() + @unwritten.bytes
      == old @unwritten.bytes + "[".bytes + @fetched().items_json(rows[..index], members, depth + 1)

    if index > 0 { @unwritten.add(",") }
    @start_line(depth + 1)
    @add_object(row, 0, members, depth + 1, write)
    if @unwritten.size >= piece_bytes {
      _ = send(@unwritten, write)
      @unwritten.clear()
    }
  }

  if not rows.is_empty() { @start_line(depth) }
  @unwritten.add("]")
}

fn Stitcher.start_line(edit self, depth: Int) {
  claim @unwritten == old @unwritten + new_line(depth)

  @unwritten.add("\n")
  for _ in 0..depth { @unwritten.add("  ") }
}

fn Stitcher.add_object(
  edit self,
  row: FlatRow,
  part: Size,
  members: [Member],
  depth: Int,
  write: fn([u8]) fails io.Error,
) {
  claim identical(@fetched(), old @fetched())
  claim if succeeds {
    sent() + @unwritten.bytes
      == old @unwritten.bytes + @fetched().object_json(row, part, members, depth)
  }

  values = row[part] else return @unwritten.add("null")

  @unwritten.add(`{`)
  for index, member in members {
    invariant sent() + @unwritten.bytes
      == old @unwritten.bytes
        + `{`.bytes
        + @fetched().members_json(row, part, members, index, depth)

    if index > 0 { @unwritten.add(", ") }
    @unwritten.add("\"{member.name}\": ")  // A name has nothing that JSON would escape.
    match member.origin {
      :column(column) => values[column].add_json(edit @unwritten)
      :joined(child_part, inner) => @add_object(row, child_part, inner, depth, write)
      :listed(query, inner) => @add_list(children(@plan, @answers, query, row), inner, depth, write)
      :path(child_part, column) => if row[child_part] is some(child) {
        child[column].add_json(edit @unwritten)
      } else {
        @unwritten.add("null")
      }
      :totalled(query) => total_for(@plan, @answers, query, row).add_json(edit @unwritten)
    }
  }

  @unwritten.add("}")
}

fn children(plan: Plan, answers: [Answer], query: Size, row: FlatRow) -> [FlatRow] {
  from answers
  claim identical(result, Fetched { plan, answers }.children(row, query))

  parent = plan.queries[query].parent else panic("only the top level has no parent")
  key = execution.key_in(row, parent) else return []
  answers[query].lists.get(key) else panic("a query has a list for each of its parents")
}

fn total_for(plan: Plan, answers: [Answer], query: Size, row: FlatRow) -> Value {
  claim result == Fetched { plan, answers }.total(row, query)

  parent = plan.queries[query].parent else panic("only the top level has no parent")
  total = plan.queries[query].total else panic("a totalled member's query has a total")
  key = execution.key_in(row, parent) else return total.of_nothing()
  answers[query].totals.get(key) else panic("a query has a total for each of its parents")
}
