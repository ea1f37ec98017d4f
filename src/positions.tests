// Lists that start after a row, from the request's text to what's printed.
import json
import system { FakeDisk }
import ./catalog
import ./changes
import ./queries
import ./storage/store

with Fs, Disk, FileInfo, FileControl = FakeDisk.new()

fn write_blog() {
  catalog.define(
    "db",
    `table authors { key id: int, name: text, many posts: posts.author_id = id }`
      + `table posts { key id: int, author_id: int, title: text, published: text, draft: bool`
      + ` likes: int?, one author: authors.id = author_id, many comments: comments.post_id = id }`
      + `table comments { key id: int, post_id: int }`,
  )

  var lines = ""
  for (id, name) in [(1, "Ada"), (2, "Grace"), (3, "Edsger")] {
    lines.add(put("authors", "\"id\": {id}, \"name\": \"{name}\""))
  }

  for (id, author, title, published, likes) in [
    (10, 1, "Looms", "2026-03-09", "5"),
    (11, 1, "Engines", "2026-03-09", "null"),
    (12, 2, "Moths", "2026-03-09", "9223372036854775807"),
    (13, 2, "Compilers", "2026-02-14", "5"),
    (14, 1, "Note G", "2026-07-21", "1"),
    (15, 2, "Nanoseconds", "2026-01-05", "null"),
    (16, 3, "Semaphores", "2025-12-01", "null"),
  ] {
    lines.add(
      put(
        "posts",
        "\"id\": {id}, \"author_id\": {author}, \"title\": \"{title}\", \"likes\": {likes}, "
          + "\"published\": \"{published}\", \"draft\": {id == 13}",
      )
    )
  }

  for number, post in [14, 14, 10, 12, 15] {
    lines.add(put("comments", "\"id\": {100 + number}, \"post_id\": {post}"))
  }

  changes.write("db", lines)
}

fn put(name: Str, members: Str) -> Text { "\{\"put\": \"{name}\", \"row\": \{{members}}}\n" }

fn printed(request: Str, shows_plans: Bool = false) -> Text {
  var output = List<u8>()
  queries.answer(
    store.open("db"),
    request,
    shows_plans,
    piece => output.extend(piece),
  ) catch scan.ParseError(e) {
    expect output.is_empty()
    return "{e.column}: {e.message}"
  }

  output.utf8_lossy()
}

fn answer_to(request: Str) -> Text { json.normalize(printed(request)) }

fn ids_in(list: Str) -> Text {
  answer_to(list + ` { id }`).replace(`{"id":`, "").replace("}", "")
}

test "a list starts after the given row, and then takes its limit" {
  write_blog()
  request = `posts(where not draft order by published desc after ("2026-03-09", 11) limit 2) `
    + `{ id title published }`
  expect printed(request).lines() == [
    `[`,
    `  {"id": 10, "title": "Looms", "published": "2026-03-09"},`,
    `  {"id": 15, "title": "Nanoseconds", "published": "2026-01-05"}`,
    `]`,
  ]
}

test "that row needn't exist or pass the filter" {
  write_blog()
  expect answer_to(`posts(order by title after ("Machines", 99)) { title }`)
    == `[{"title":"Moths"},{"title":"Nanoseconds"},{"title":"Note G"},{"title":"Semaphores"}]`
  expect ids_in(`posts(where not draft after (13))`) == "[14,15,16]"
  expect ids_in(`posts(where id = 10 or id = 16 after (13))`) == "[16]"
}

test "any list takes it, whether it's nested or totalled, and whatever it's ordered by" {
  write_blog()
  for (request, expected) in [
    (
      `posts(order by comments.count() desc after (1, 15) limit 3) { id comments.count() }`,
      `[{"count":1,"id":12},{"count":1,"id":10},{"count":0,"id":16}]`,
    ),
    (
      `authors(after (1)) { name posts(order by id desc after (15) limit 1) { id } }`,
      `[{"name":"Grace","posts":[{"id":13}]},{"name":"Edsger","posts":[]}]`,
    ),
    (`posts(order by published after ("2026-03-09", 10)).count()`, `3`),
    (`posts(order by author.name after ("Ada", 11) limit 2).sum(comments.count())`, `2`),
    (`authors(where posts(after (14)).count() = 0) { name }`, `[{"name":"Ada"}]`),
  ] {
    expect answer_to(request) == expected
  }
}

test "nulls and wide sums have their places in the order" {
  write_blog()
  for (list, expected) in [
    (`posts(order by likes after (null, 15))`, "[16,14,10,13,12]"),
    (`posts(order by likes after (1, 14))`, "[10,13,12]"),
    (`posts(order by likes desc after (5, 10))`, "[14,16,15,11]"),
    (`posts(order by likes desc after (null, 16))`, "[15,11]"),
    (`authors(after (null))`, "[1,2,3]"),
    (`authors(order by id desc after (null))`, "[]"),
    (`authors(order by posts.sum(likes) after (9223372036854775807, 9))`, "[2]"),
    (`authors(order by posts.sum(likes) desc after (9223372036854775807, 9))`, "[1,3]"),
  ] {
    expect ids_in(list) == expected
  }
}

test "an order that names the key takes a value for each term, and no more" {
  write_blog()
  expect ids_in(`posts(order by draft desc, id after (false, 14))`) == "[15,16]"
  expect ids_in(`posts(order by id, title after (14, "Note G"))`) == "[15,16]"
  expect ids_in(`posts(order by id, title after (14, "Note A"))`) == "[14,15,16]"
}

test "after can still name a table, a column or a relation" {
  catalog.define(
    "db",
    `table after { key id: int, after: bool, many notes: notes.id = id }`
      + `table notes { key id: int, many after: after.id = id }`,
  )

  for id in 1..=3 {
    row = "\"id\": {id}"
    changes.write("db", put("after", "{row}, \"after\": {id != 2}") + put("notes", row))
  }

  for (list, expected) in [
    (`after(where after)`, "[1,3]"),
    (`after(where after after (1))`, "[3]"),
    (`after(order by after after (true, 1))`, "[3]"),
    (`notes(where after (after (1)).max(after) after (0))`, "[3]"),
    (`notes(order by after (where after).count() after (0, 2))`, "[1,3]"),
  ] {
    expect ids_in(list) == expected
  }
}

fn plan_lines(request: Str) -> List<Text> {
  plans = printed(request, shows_plans: true).cut_text("\n\n").1 else panic("the plans follow")
  plans.lines().map(line => "{line.trim()}")
}

test "the plans show it, below the terms that it has values for" {
  write_blog()
  expect plan_lines(`posts(where not draft order by title desc after ("M", 11) limit 2)`)[4..8]
    == [`where not draft = true`, `order by title desc, id desc`, `after ("M", 11)`, `limit 2`]
  expect plan_lines(`posts(order by id, likes after (11, null)).count()`)[3..7]
    == [`from posts`, `order by id, likes`, `after (11, null)`, `total count()`]
  expect plan_lines(`authors(order by posts(after (12)).count())`).has(`after (12)`)
  expect plan_lines(`posts(after (12) limit 2)`).last_items(2) == [
    `chose seek posts after (12), ascending until the limit (cost 6)`,
    `read 2 rows, returned 2`,
  ]
}

test "a mistake is named, with its place" {
  write_blog()
  for (request, expected) in [
    (
      `posts(order by published desc after ("2026-03-09") limit 2) { title }`,
      "50: too few values for after (published, id)",
    ),
    (`posts(after ())`, "14: too few values for after (id)"),
    (`posts(order by id, title after (1))`, "34: too few values for after (id, title)"),
    (`posts(after (1, 2))`, "17: too many values for after (id)"),
    (`posts(order by id after (1, 1))`, "29: too many values for after (id)"),
    (
      `posts(order by title after (1, 1))`,
      "29: expected a value of type text for title, in after (title, id)",
    ),
    (
      `authors(order by posts.sum(likes) after (9223372036854775812, 2))`,
      "42: expected a value of type int for posts.sum(likes), in after (posts.sum(likes), id)",
    ),
    (`posts { author(after (1)) }`, "16: author is a single child, and only a list takes after"),
    (
      `posts(order by author(after (1)).name)`,
      "23: author is a single child, and only a list takes after",
    ),
    (
      `posts(limit 1 after (1))`,
      "15: expected where, order by, after and limit, in that order, or )",
    ),
  ] {
    expect printed(request) == expected
  }
}
