// Chooses the cheapest route for a flat query, once its parents are known.
//
// The trees count their own entries, so there are no statistics to gather or to go stale.
import ./requests { Selection }
import ./routes { Route }
import ./schema { Table }
import ./storage/nodes
import ./storage/store { Store }
import ./values { Value }

// The unit of cost is one row of a table scan. A lookup fetches the row that an index points to.
const seek_cost = 4
const cached_lookup_cost = 6
const uncached_lookup_cost = 30

// How many of a route's ranges are measured. The rest are assumed to be like them.
const sample_size = 64

// A filter that no route measures is assumed to pass one row in this many.
const guessed_rarity = 4

pub data Estimate { route: Route, cost: Int }

// Returns an estimate for each route, with the cheapest first.
pub fn rank(
  edit database: Store,
  source: Table,
  choices: [Route],
  selection: Selection,
  keys: [Value],
) -> List<Estimate> {
  table_bytes = database.tree(source.name).bytes()
  samples = choices.map(route => sample(edit database, route, keys))

  // Every matching row is on every route, so the shortest route shows how rare they are on the
  // rest.
  most_matches = samples.map(each => each.rows(none)).min() else panic("a scan is always a route")
  condition_count = selection.filter.conditions().size

  var estimates = List<Estimate>()
  for number, route in choices {
    measured = samples[number]
    rarity = measured.rows(none) / max(most_matches, 1)
    rows_per_match = if route.condition_count() == condition_count {
      1
    } else {
      max(rarity, guessed_rarity)
    }

    rows_per_range = if route.early_stop is some(stop) {
      stop.limit.checked_mul(rows_per_match)
    } else {
      none
    }

    seeks = if route.is_seek() { measured.range_count } else { 0 }
    cost = seeks * seek_cost + measured.rows(rows_per_range) * row_cost(route, table_bytes)
    estimates.push(Estimate { route, cost })
  }

  estimates.sort_by(estimate => estimate.cost)
  estimates
}

fn row_cost(route: Route, table_bytes: Size) -> Int {
  if route.is_table { return 1 }
  if table_bytes <= nodes.cache_bytes { cached_lookup_cost } else { uncached_lookup_cost }
}

// The sizes of some of a route's ranges, evenly spread among them.
type Sample { range_count: Size, sizes: List<Int> }

fn sample(edit database: Store, route: Route, keys: [Value]) -> Sample {
  tree = database.tree(route.index.name)
  range_count = route.range_count(keys)
  taken = min(range_count, sample_size)
  var sizes = List<Int>()
  for i in 0..taken {
    range = route.range(keys, i * range_count / taken)
    sizes.push(tree.range(edit database.file, range.low, range.high, :ascending).remaining())
  }

  Sample { range_count, sizes }
}

// Estimates the rows in all of the route's ranges, if it reads at most so many of each.
fn Sample.rows(self, rows_per_range: Int?) -> Int {
  if @sizes.is_empty() { return 0 }
  @sizes.sum(size => min(size, rows_per_range else size)) * @range_count / @sizes.size
}
