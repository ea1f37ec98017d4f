// Paths and totals, from the request's text to what's printed.
import json
import system { FakeDisk }
import ./catalog
import ./changes
import ./queries
import ./storage/store

with Fs, Disk, FileInfo, FileControl = FakeDisk.new()

const likes_schema: [u8] = embed "../examples/likes.schema"
const likes_rows: [u8] = embed "../examples/likes.jsonl"

fn output_of(schema_text: Str, rows: [u8], request: Str, shows_plans: Bool = false) -> Text {
  catalog.define("db", schema_text)
  changes.write("db", rows)
  var output = List<u8>()
  queries.answer(
    store.open("db"),
    request,
    shows_plans,
    piece => output.extend(piece),
  ) catch scan.ParseError(e) {
    return "{e.column}: {e.message}"
  }

  output.utf8_lossy()
}

fn printed(request: Str) -> Text { output_of(likes_schema.utf8_lossy(), likes_rows, request) }

fn answer_to(request: Str) -> Text { json.normalize(printed(request)) }

test "a whole request may be a total" {
  for (request, expected) in [
    (`posts(where draft).count()`, "2"),
    (`posts(where comments.count() = 0 or author.country = null).count()`, "3"),
    (`posts.sum(likes)`, "9223372036854775823"),
    (`posts(order by likes limit 4).sum(likes)`, "4"),
    (`posts(limit 0).sum(likes)`, "0"),
    (`posts(where likes = null).max(likes)`, "null"),
    (`posts.min(likes)`, "1"),
    (`posts.min(title)`, `"Compilers"`),
    (`posts.max(draft)`, "true"),
  ] {
    expect printed(request) == expected + "\n"
  }
}

test "a field may be a total or a path, and takes its last name" {
  expect answer_to(`authors(where id in (1, 3)) { posts.count() top: posts(limit 2).max(title) }`)
    == `[{"count":3,"top":"Looms"},{"count":0,"top":null}]`
  expect answer_to(`posts(where id >= 14) { author.name uk: author(where country = "UK").id }`)
    == `[{"name":"Grace","uk":null},{"name":null,"uk":null},{"name":"Alan","uk":4}]`
}

test "totals may be of totals, and of the rows that a limit keeps" {
  request = `authors { name posts.count() wrote: comments.count() got: `
    + `posts.sum(comments.count()) posts.sum(likes) recent: posts(order by published desc `
    + `limit 2).sum(likes) last: posts(where not draft).max(published) least: `
    + `posts.min(likes) }`
  expect printed(request).lines() == [
    `[`,
    `  {"name": "Ada", "count": 3, "wrote": 2, "got": 3, "sum": 12, `
      + `"recent": 7, "last": "2026-07-21", "least": 5},`,
    `  {"name": "Grace", "count": 2, "wrote": 2, "got": 2, "sum": 9223372036854775810, `
      + `"recent": 9223372036854775810, "last": "2026-02-14", "least": 3},`,
    `  {"name": "Edsger", "count": 0, "wrote": 1, "got": 0, "sum": 0, `
      + `"recent": 0, "last": null, "least": null},`,
    `  {"name": "Alan", "count": 1, "wrote": 0, "got": 0, "sum": 0, `
      + `"recent": 0, "last": null, "least": null}`,
    `]`,
  ]
}

test "a filter on a path keeps or drops the row before the limit applies" {
  request = `posts(where author.country = "UK" and not draft order by published desc limit 2) { `
    + `title author.name }`
  expect printed(request).lines()
    == [`[`, `  {"title": "Note G", "name": "Ada"},`, `  {"title": "Engines", "name": "Ada"}`, `]`]
}

test "every level may filter and sort by totals" {
  request = `authors(where posts.count() > 0 order by posts.sum(likes) desc) { name top: `
    + `posts(where comments.count() > 0 order by comments.count() desc limit 2) { title `
    + `comments.count() } }`
  expect printed(request).lines() == [
    `[`,
    `  {"name": "Grace", "top": [`,
    `    {"title": "Compilers", "count": 1},`,
    `    {"title": "Moths", "count": 1}`,
    `  ]},`,
    `  {"name": "Ada", "top": [`,
    `    {"title": "Note G", "count": 2},`,
    `    {"title": "Looms", "count": 1}`,
    `  ]},`,
    `  {"name": "Alan", "top": []}`,
    `]`,
  ]
}

test "a path is null if a child on the way would be" {
  request = `comments(where not post.draft order by post.author.name) { id to: post.author.name `
    + `author.posts.count() uk: author(where country = "UK").name }`
  expect printed(request).lines() == [
    `[`,
    `  {"id": 104, "to": null, "count": 3, "uk": "Ada"},`,
    `  {"id": 100, "to": "Ada", "count": 2, "uk": null},`,
    `  {"id": 101, "to": "Ada", "count": null, "uk": null},`,
    `  {"id": 103, "to": "Ada", "count": 2, "uk": null},`,
    `  {"id": 102, "to": "Grace", "count": 0, "uk": null}`,
    `]`,
  ]
}

test "a sum is compared and ordered exactly, even beyond an int's range" {
  expect answer_to(`authors(where posts.sum(likes) > 9223372036854775807) { id }`) == `[{"id":2}]`
  expect answer_to(`authors(where posts.sum(likes) in (0, 9223372036854775807)) { id }`)
    == `[{"id":3},{"id":4}]`
  expect printed(`authors.max(posts.sum(author.posts.sum(likes)))`) == "18446744073709551620\n"
}

test "the names of totals can still name columns and relations" {
  schema_text = `table count { key count: int, min: int?, many sum: count.min = count`
    + ` one max: count.count = min }`
  rows = `{"put": "count", "row": {"count": 1}}`
    + "\n"
    + `{"put": "count", "row": {"count": 2, "min": 1}}`
  for (request, expected) in [
    (`count.count()`, `2`),
    (`count { min sum.sum(count) }`, `[{"min":null,"sum":2},{"min":1,"sum":0}]`),
    (`count(where max.count = 1) { max.min max.sum().count() }`, `[{"count":1,"min":null}]`),
    (`count.max(max.sum(limit 1).max(max.count))`, `1`),
  ] {
    expect json.normalize(output_of(schema_text, rows, request)) == expected
  }
}

test "paths and totals count toward the limit on nesting" {
  // Each request has a table, a relation, and so many pairs of relations.
  (start, opening, middle, closing, end) = each(
    (`posts { `, `author { posts(limit 1) { `, `author.id`, ` } }`, ` }`),
    (`posts.max(`, `author.posts.max(`, `author.id`, `)`, `)`),
    (`posts(where `, `author.posts(where `, `author.id`, ` > 0).count()`, ` > 0)`),
    (`posts(order by `, `author.posts(order by `, `author.id`, ` limit 1).count()`, `)`),
  )

  (before, after) = (start + opening.repeat(249), closing.repeat(249) + end)
  expect json.normalize(printed(before + middle + after)) != ""
  expect printed(before + `author.posts.count()` + after) fails TooDeep {}
}

fn plans_for(request: Str) -> Text {
  output = output_of(likes_schema.utf8_lossy(), likes_rows, request, shows_plans: true)
  output.cut_text("\n\n").1 else panic("the plans follow an empty line")
}

const popular_plans: [u8] = embed "../examples/popular.plans"
const popular_request: [u8] = embed "../examples/popular.request"

test "the plans have each total's query, with its route and the rows that it read" {
  expect plans_for(popular_request.utf8_lossy()).bytes == popular_plans
}

test "each list that's written has a query, even if it's repeated or no row needs it" {
  for (request, count) in [
    (`posts.count()`, 1),
    (`comments(where post.draft order by post.author.name) { author.name }`, 1),
    (
      `posts(where comments.count() > 0 order by comments.count()) { comments.count() comments }`,
      5,
    ),
    (`posts(order by comments.count(), comments.count())`, 3),
    (`posts(order by id, comments.count())`, 2),
    (`posts(where id < 0 and comments.count() > 0) { comments.max(author.posts.count()) }`, 4),
    (`posts { author(order by posts.count() limit 0) }`, 2),
    (`authors(limit 0).sum(posts(limit 0).sum(comments.count()))`, 3),
  ] {
    plans = plans_for(request)
    expect plans.starts_with("{count} flat quer")
    expect plans.count("\nquery ") == count and plans.count("\n  read ") == count
  }
}

test "a mistake is named, with its place" {
  through_posts =
    "a path can't go through the list posts, which takes count(), sum(), min() or max()"
  for (request, expected) in [
    (`authors { posts.title }`, "11: {through_posts}"),
    (`authors(where posts.title = "Looms") { name }`, "15: {through_posts}"),
    (`comments(order by author.posts.author.name)`, "26: {through_posts}"),
    (`posts.count`, "1: {through_posts}"),
    (`posts { author.count() }`, "9: author is a single child, and only a list has a total"),
    (`posts.sum(title)`, "11: sum adds ints, but title is a text"),
    (`posts.sum(draft)`, "11: sum adds ints, but draft is a bool"),
    (
      `posts.sum(comments.max(author.name))`,
      "11: sum adds ints, but comments.max(author.name) is a text",
    ),
    (`posts(where author.name = 1)`, "27: expected a value of type text for author.name"),
    (`authors(where posts.count() = "1")`, "31: expected a value of type int for posts.count()"),
    (
      `authors(where posts.sum(id) < 9223372036854775808)`,
      "31: expected a value of type int for posts.sum(id)",
    ),
    (`authors(where posts.count())`, "28: expected a comparison, such as = or <"),
    (
      `comments { post.author }`,
      "17: author is a relation, so it needs a dot and a column or a total",
    ),
    (`comments { post.author { id } }`, "24: a path or a total can't have braces"),
    (`posts.count() { id }`, "15: a path or a total can't have braces"),
    (`posts { author.name { id } }`, "21: a path or a total can't have braces"),
    (`posts { author.age }`, "16: authors has no column age"),
    (`posts.max()`, "11: expected a column"),
    (`posts { id author.id }`, "12: id is asked for twice, so give one another name"),
  ] {
    expect printed(request) == expected
  }
}
