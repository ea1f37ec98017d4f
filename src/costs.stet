// Chooses the cheapest route for a flat query, once its parents are known.
//
// The trees count their own entries, so there are no statistics to gather or to go stale. But they
// can't say how soon a filter will fill a limit, so a route that overruns its estimate is given up.
import ./requests { Selection }
import ./routes { Route }
import ./schema { Table }
import ./storage/nodes
import ./storage/store { Store }
import ./values { Value }

// The unit of cost is one row of a table scan. A lookup fetches the row that an index points to.
const seek_cost = 4
const cached_lookup_cost = 6
const uncached_lookup_cost = 30

// How many of a route's ranges are measured. The rest are assumed to be like them.
const sample_size = 64

// A filter that no route measures is assumed to pass one row in this many.
const guessed_rarity = 4

pub data Estimate {
  route: Route,
  cost: Int,
  max_cost: Int?,  // whatever the filter passes, or none if only a sample was measured
  row_cost: Int,
}

// Returns an estimate for each route, with the cheapest first.
pub fn rank(
  edit database: Store,
  source: Table,
  choices: [Route],
  selection: Selection,
  keys: [Value],
) -> List<Estimate> {
  table_bytes = database.tree(source.name).bytes()
  samples = choices.map(route => sample(edit database, route, keys))

  // Every matching row is on every route, so the shortest route shows how rare they are on the
  // rest.
  most_matches = samples.map(each => each.rows(none)).min() else panic("a scan is always a route")
  condition_count = selection.filter.conditions().size

  var estimates = List<Estimate>()
  for number, route in choices {
    measured = samples[number]
    rarity = measured.rows(none) / max(most_matches, 1)
    all_match = route.condition_count() == condition_count
    rows_per_match = if all_match { 1 } else { max(rarity, guessed_rarity) }
    rows_per_range = if route.early_stop is some(stop) {
      stop.limit.checked_mul(rows_per_match)
    } else {
      none
    }

    seeking = if route.is_seek() { measured.range_count * seek_cost } else { 0 }
    row_cost = cost_of_row(route, table_bytes)
    most_rows = measured.rows(if all_match { rows_per_range } else { none })
    estimates.push(Estimate {
      route,
      cost: seeking + measured.rows(rows_per_range) * row_cost,
      max_cost: if measured.is_whole() { seeking + most_rows * row_cost } else { none },
      row_cost,
    })
  }

  estimates.sort_by(estimate => estimate.cost)
  estimates
}

// If the cheapest route hasn't ended after so many rows, the one of this rank is read instead.
pub data Fallback { after_rows: Int, rank: Size }

// Falls back to the route that's cheapest at its worst, once the first has overrun its estimate by
// that much. So a query costs at most a few scans of its table, however wrong the guess was.
// Returns none if the first route is that one.
pub fn fallback(estimates: [Estimate]) -> Fallback? {
  max_cost =
    estimates.filter_map(each => each.max_cost).min() else panic("a scan is measured whole")
  rank = estimates.find_where(each => each.max_cost == max_cost) else panic("it came from one")
  if rank == 0 { return none }

  first = estimates[0]
  Fallback { after_rows: (first.cost + max_cost) / first.row_cost, rank }
}

fn cost_of_row(route: Route, table_bytes: Size) -> Int {
  if route.is_table { return 1 }
  if table_bytes <= nodes.cache_bytes { cached_lookup_cost } else { uncached_lookup_cost }
}

// The sizes of some of a route's ranges, evenly spread among them.
type Sample { range_count: Size, sizes: List<Int> }

fn sample(edit database: Store, route: Route, keys: [Value]) -> Sample {
  tree = database.tree(route.index.name)
  range_count = route.range_count(keys)
  taken = min(range_count, sample_size)
  var sizes = List<Int>()
  for i in 0..taken {
    range = route.range(keys, i * range_count / taken)
    sizes.push(tree.range(edit database.file, range.low, range.high, :ascending).remaining())
  }

  Sample { range_count, sizes }
}

fn Sample.is_whole(self) -> Bool { @sizes.size == @range_count }

// Estimates the rows in all of the route's ranges, if it reads at most so many of each.
fn Sample.rows(self, rows_per_range: Int?) -> Int {
  if @sizes.is_empty() { return 0 }
  @sizes.sum(size => min(size, rows_per_range else size)) * @range_count / @sizes.size
}
