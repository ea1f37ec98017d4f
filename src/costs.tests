import system { FakeDisk }
import ./catalog
import ./changes
import ./execution
import ./plans
import ./requests

with Fs, Disk, FileInfo, FileControl = FakeDisk.new()

// There are 20 teams with 50 games each, and each game has a day of its own.
fn league() -> Store {
  catalog.define(
    "db",
    `table teams { key id: int, many games: games.team = id }`
      + `table games { key id: int, team: int, day: int, goals: int, index (team, day), index (day) }`,
  )

  var lines = ""
  for id in 0..20 {
    lines.add("\{\"put\": \"teams\", \"row\": \{\"id\": {id}}}\n")
  }

  for id in 0..1000 {
    row = "\"id\": {id}, \"team\": {id % 20}, \"day\": {id}, \"goals\": {id % 7}"
    lines.add("\{\"put\": \"games\", \"row\": \{{row}}}\n")
  }

  changes.write("db", lines)
  store.open("db")
}

// Says how the request's last flat query read its table.
fn choice(edit database: Store, request: Str) -> Text {
  declared = catalog.schema_of(database)
  answers =
    execution.run(edit database, declared, plans.flatten(requests.parse(request, declared), "top"))
  answer = answers[answers.size - 1]
  route = answer.estimates[0].route
  "{if route.is_seek() { "seek" } else { "scan" }} {route.index.name}: {answer.rows_read}"
}

test "it seeks for a few rows, and scans for many" {
  var database = league()
  for (request, expected) in [
    (`games(where id = 7)`, "seek games: 1"),
    (`games(where id in (7, 9, 2000))`, "seek games: 2"),
    (`games(where goals = 1)`, "scan games: 1000"),
    (`games(where day >= 990)`, "seek games(day): 10"),
    (`games(where day >= 10)`, "scan games: 1000"),
    (`games(where team = 3 and day < 100)`, "seek games(team, day): 5"),
    (`games(order by id desc limit 3)`, "scan games: 3"),
    (`games(order by day desc limit 3)`, "scan games(day): 3"),
    (`games(where id < 20 order by day desc limit 3)`, "seek games: 20"),
    (`teams { games }`, "scan games: 1000"),
    (`teams(limit 2) { games }`, "seek games(team, day): 100"),
    (`teams { games(order by day desc limit 3) }`, "seek games(team, day): 60"),
    (`teams { games(where day = 5) }`, "seek games(day): 1"),
    (`teams(where id < 0) { games }`, "scan games: 0"),
  ] {
    expect choice(edit database, request) == expected
  }
}
