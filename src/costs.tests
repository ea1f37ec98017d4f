import system { FakeDisk }
import ./catalog
import ./changes
import ./execution
import ./plans
import ./queries
import ./requests

with Fs, Disk, FileInfo, FileControl = FakeDisk.new()

// There are 20 teams with 50 games each, and each game has a day of its own.
fn league() -> Store {
  catalog.define(
    "db",
    `table teams { key id: int, many games: games.team = id }`
      + `table games { key id: int, team: int, day: int, goals: int, index (team, day), index (day)`
      + ` many season: games.team = team, one side: teams.id = team }`,
  )

  var lines = ""
  for id in 0..20 {
    lines.add("\{\"put\": \"teams\", \"row\": \{\"id\": {id}}}\n")
  }

  for id in 0..1000 {
    row = "\"id\": {id}, \"team\": {id % 20}, \"day\": {id}, \"goals\": {id % 7}"
    lines.add("\{\"put\": \"games\", \"row\": \{{row}}}\n")
  }

  changes.write("db", lines)
  store.open("db")
}

// Says how the request's last flat query read its table.
fn choice(edit database: Store, request: Str) -> Text {
  declared = catalog.schema_of(database)
  answers =
    execution.run(edit database, declared, plans.flatten(requests.parse(request, declared), "top"))
  report = answers[answers.size - 1].report
  first = report.estimates[0].route
  fallback = report.fallback else return summary(first, report.rows_read)
  second = report.estimates[fallback.rank].route
  "{summary(first, fallback.after_rows)}, then {summary(second, report.rows_read)}"
}

fn summary(route: Route, row_count: Int) -> Text {
  "{if route.is_seek() { "seek" } else { "scan" }} {route.index.name}: {row_count}"
}

test "it seeks for a few rows, and scans for many" {
  var database = league()
  for (request, expected) in [
    (`games(where id = 7)`, "seek games: 1"),
    (`games(where id in (7, 9, 2000))`, "seek games: 2"),
    (`games(where goals = 1)`, "scan games: 1000"),
    (`games(where day >= 990)`, "seek games(day): 10"),
    (`games(where day >= 10)`, "scan games: 1000"),
    (`games(where team = 3 and day < 100)`, "seek games(team, day): 5"),
    (`games(order by id desc limit 3)`, "scan games: 3"),
    (`games(order by day desc limit 3)`, "scan games(day): 3"),
    (`games(where id < 20 order by day desc limit 3)`, "seek games: 20"),
    (`teams { games }`, "scan games: 1000"),
    (`teams(limit 2) { games }`, "seek games(team, day): 100"),
    (`teams { games(order by day desc limit 3) }`, "seek games(team, day): 60"),
    (`teams { games(where day = 5) }`, "seek games(day): 1"),
    (`games(where id in (0, 1, 20)) { season }`, "seek games(team, day): 100"),
    (`teams(where id < 0) { games }`, "scan games: 0"),
  ] {
    expect choice(edit database, request) == expected
  }
}

test "it gives up on an early stop if too few rows pass the filter" {
  var database = league()
  for (request, expected) in [
    (`games(where goals = 1 order by day limit 5)`, "scan games(day): 30"),
    (`games(where goals = 9 order by day limit 5)`, "scan games(day): 186, then scan games: 1000"),
    (`games(where goals = 9 limit 5)`, "scan games: 1000"),
    (`games(where day >= 900 limit 1)`, "scan games: 614, then seek games(day): 100"),
    (
      `teams { games(where goals = 9 order by day limit 1) }`,
      "seek games(team, day): 260, then scan games: 1000",
    ),
  ] {
    expect choice(edit database, request) == expected
  }
}

test "a filter on a path can stop early, and a total reads just its own parents' rows" {
  var database = league()
  for (request, expected) in [
    (`games(where side.id < 10 order by day desc limit 3)`, "scan games(day): 13"),
    (
      `games(where side.id > 99 order by day limit 5)`,
      "scan games(day): 186, then scan games: 1000",
    ),
    (`games(where day = 5 and season.count() > 0)`, "seek games(day): 1"),
    (`games(order by day desc limit 2) { season.count() }`, "seek games(team, day): 100"),
    (`teams { games(order by day desc limit 3).sum(goals) }`, "seek games(team, day): 60"),
    (`teams { games.count() }`, "scan games: 1000"),
  ] {
    expect choice(edit database, request) == expected
  }
}

test "a later page reads as few rows as the first" {
  var database = league()
  for (request, expected) in [
    (`games(after (900) limit 3)`, "seek games: 3"),
    (`games(order by id desc after (100) limit 3)`, "seek games: 3"),
    (`games(order by id, goals after (900, 0) limit 3)`, "seek games: 3"),
    (`games(order by day desc after (100, 100) limit 3)`, "seek games(day): 3"),
    (`games(where goals != 0 order by day after (100, 100) limit 5)`, "seek games(day): 6"),
    (`games(where side.id < 10 order by day after (109, 109) limit 3)`, "seek games(day): 13"),
    (`games(order by team, day after (9, 909, 909) limit 9)`, "seek games(team, day): 9"),
    (`games(where team = 3 order by day after (903, 903) limit 3)`, "seek games(team, day): 3"),
    (`games(where goals = 1 order by goals, id after (1, 904) limit 2)`, "seek games: 14"),
    (
      `games(where team in (1, 2, 3) order by team desc, day after (2, 902, 902) limit 3)`,
      "seek games(team, day): 6",
    ),
    (`teams { games(order by day desc after (100, 100) limit 3) }`, "seek games(team, day): 60"),
    (`games(order by day after (989, 989)).count()`, "seek games(day): 10"),
    (`games(where season.count() > 0 after (989))`, "seek games: 10"),
    (`games(order by goals after (5, 0) limit 3)`, "scan games: 1000"),
  ] {
    expect choice(edit database, request) == expected
  }
}

test "a total is worked out only for the rows that still need it" {
  var database = league()
  declared = catalog.schema_of(database)
  for (request, expected) in [
    (`games(where day = 5 and season.count() > 0)`, "seek games(team, day): 50"),
    (`games(where side.id = 5 order by season.count())`, "seek games(team, day): 50"),
    (`games(order by day limit 2).sum(season.count())`, "seek games(team, day): 100"),
    (`games { side(where id = 5).games.count() }`, "seek games(team, day): 50"),
    (`games(order by season.count() limit 2)`, "scan games: 1000"),
  ] {
    plan = plans.flatten(requests.parse(request, declared), "top")
    reports = execution.run(edit database, declared, plan)[0].report.inner.values()
    expect reports.map(each => summary(each.estimates[0].route, each.rows_read)) == [expected]
  }
}

test "it gives up on seeks if a parent that it didn't measure has most of the rows" {
  catalog.define(
    "db",
    `table teams { key id: int, many games: games.team = id }`
      + `table games { key id: int, team: int, index (team) }`,
  )

  teams = List.filled_by(100, id => "\{\"put\": \"teams\", \"row\": \{\"id\": {id}}}\n")
  games =
    List.filled_by(1000, id => "\{\"put\": \"games\", \"row\": \{\"id\": {id}, \"team\": 99}}\n")
  changes.write("db", (teams + games).join(""))
  var database = store.open("db")
  expect choice(edit database, `teams { games }`) == "seek games(team): 233, then scan games: 1000"
}

test "a route that was given up is in the plans, and its rows aren't in the result twice" {
  var output = List<u8>()
  request = `games(where goals = 0 and not (day > 0 and day < 990) order by day limit 3) { id }`
  queries.answer(league(), request, shows_plans: true, piece => output.extend(piece))
  lines = output.utf8_lossy().lines().map(line => "{line.trim()}")
  expect lines[..4] == ["[", `{"id": 0},`, `{"id": 994}`, "]"]
  expect lines.last_items(3) == [
    "gave up on scan games(day), ascending until the limit (cost 72) after 178 rows",
    "chose scan games (cost 1000)",
    "read 1,000 rows, returned 2",
  ]
}
