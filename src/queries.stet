// Answers a request from one snapshot of a database.
import io
import ./catalog
import ./execution
import ./explaining
import ./plans
import ./reading
import ./requests
import ./results { Fetched }
import ./stitching
import ./storage/store { Store }

pub fn answer(take database: Store, text: Str, shows_plans: Bool, write: fn([u8]) fails io.Error) {
  // However many rows there are, a request takes one flat query for each of its lists.
  claim if succeeds {
    any requests.parse(_, _) returned asked {
      execution.run_query.calls.size == 1 + plans.nested_list_count(asked)
    }
  }

  // That goes for the lists in its filters and orders too.
  claim if succeeds {
    any requests.parse(_, _) returned asked {
      reading.read_cheapest.calls.size == 1 + plans.written_list_count(asked)
    }
  }

  // The result is written once, and each list or total in it is of the rows that the request asks
  // for.
  claim if succeeds { stitching.write_json.calls.size == 1 }
  claim before stitching.write_json(plan, answers, _) {
    any requests.parse(_, _) returned asked { Fetched { plan, answers }.satisfies(asked) }
  }

  declared = catalog.schema_of(database)
  request = requests.parse(text, declared)
  plan = plans.flatten(request, declared.tables[request.selection.table].name)
  answers = execution.run(edit database, declared, plan)
  proof results.answers_satisfy(request, Fetched { plan, answers })
  stitching.write_json(plan, answers, write)
  if shows_plans { write("\n" + explaining.describe(plan, answers, declared)) }
}
