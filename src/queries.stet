// Answers a request from one snapshot of a database.
import io
import ./catalog
import ./execution
import ./explaining
import ./plans
import ./requests
import ./stitching
import ./storage/store { Store }

pub fn answer(take database: Store, text: Str, shows_plans: Bool, write: fn([u8]) fails io.Error) {
  // However many rows there are, a request takes one flat query for each of its lists.
  claim if succeeds {
    any requests.parse(_, _) returned asked {
      execution.run_query.calls.size == 1 + plans.nested_list_count(asked)
    }
  }

  declared = catalog.schema_of(database)
  request = requests.parse(text, declared)
  plan = plans.flatten(request, declared.tables[request.selection.table].name)
  answers = execution.run(edit database, declared, plan)
  stitching.write_json(plan, answers, write)
  if shows_plans { write("\n" + explaining.describe(plan, answers, declared)) }
}
