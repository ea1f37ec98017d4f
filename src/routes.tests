import ./samples { blog, blog_request }

const author_id: Size = 1

// Returns the routes to some authors' posts that use the index on (author_id, published).
fn indexed_routes(options: Str) -> List<Route> {
  all(blog().tables[1], blog_request("posts({options})").selection, author_id)
    .filter(route => not route.is_table)
}

fn stop_for(options: Str) -> Text {
  indexed_routes(options)[0].early_stop.map(stop => "{stop.limit} {stop.direction.name}")
    else "never"
}

test stop_for {
  `order by published desc limit 3`            => "3 descending"
  `order by author_id desc, published limit 3` => "3 ascending"
  `where draft order by draft, published desc limit 3` => "3 descending"
  `where published = "2026" limit 3`           => "3 ascending"
  `order by published desc`                    => "never"
  `order by published desc, id limit 3`        => "never"
  `order by title limit 3`                     => "never"
  `limit 3`                                    => "never"
}

test "a seek for each parent takes the tightest bounds" {
  options = `where published >= "a" and published > "b" and published <= "y" and published < "z"`
  [route] = indexed_routes(options) else panic("there's one route")
  keys: List<Value> = [:int(4), :int(7)]
  expect route.range_count(keys) == 2
  expect route.range(keys, 1) == KeyRange {
    low: key_after(Value.int(7).key() + Value.text("b").key()),
    high: key_after(Value.int(7).key() + Value.text("y").key()),
  }
}

// Otherwise a limit wouldn't bound what the seek reads, as the planner takes it to.
test "a seek with only an upper bound skips the nulls" {
  routes = all(blog().tables[1], blog_request("posts(where author_id < 5)").selection, none)
  [route] = routes.filter(each => each.is_seek()) else panic("there's one seek")
  expect route.range([:null], 0)
    == KeyRange { low: key_after(Value.null.key()), high: Value.int(5).key() }
}

test "a start goes on through a column that the filter fixes, wherever the index has it" {
  options = each(
    `where author_id = 4 order by published after ("b", 7) limit 3`,
    `where published = "b" order by author_id after (4, 7) limit 3`,
  )

  routes = all(blog().tables[1], blog_request("posts({options})").selection, none)
  [route] = routes.filter(each => not each.is_table and each.pins.is_empty())
    else panic("one route has no pins")
  expect route.range([:null], 0).low
    == key_after(Value.int(4).key() + Value.text("b").key() + Value.int(7).key())
}
