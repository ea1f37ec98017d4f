// Paths and totals, from the request's text to what's printed.
import json
import system { FakeDisk }
import ./catalog
import ./changes
import ./queries
import ./storage/store

with Fs, Disk, FileInfo, FileControl = FakeDisk.new()

const likes_schema: [u8] = embed "../examples/likes.schema"
const likes_rows: [u8] = embed "../examples/likes.jsonl"

fn output_of(schema_text: Str, rows: [u8], request: Str, shows_plans: Bool = false) -> Text {
  catalog.define("db", schema_text)
  changes.write("db", rows)
  var output = List<u8>()
  queries.answer(
    store.open("db"),
    request,
    shows_plans,
    piece => output.extend(piece),
  ) catch scan.ParseError(e) {
    return "{e.column}: {e.message}"
  }

  output.utf8_lossy()
}

fn printed(request: Str) -> Text { output_of(likes_schema.utf8_lossy(), likes_rows, request) }

fn answer_to(request: Str) -> Text { json.normalize(printed(request)) }

test "a whole request may be a total" {
  for (request, expected) in [
    (`posts(where draft).count()`, "2"),
    (`posts.sum(likes)`, "9223372036854775823"),
    (`posts(order by likes limit 4).sum(likes)`, "4"),
    (`posts(limit 0).sum(likes)`, "0"),
    (`posts(where likes = null).max(likes)`, "null"),
    (`posts.min(likes)`, "1"),
    (`posts.min(title)`, `"Compilers"`),
    (`posts.max(draft)`, "true"),
  ] {
    expect printed(request) == expected + "\n"
  }
}

test "a field may be a total or a path, and takes its last name" {
  expect answer_to(`authors(where id in (1, 3)) { posts.count() top: posts(limit 2).max(title) }`)
    == `[{"count":3,"top":"Looms"},{"count":0,"top":null}]`
  expect answer_to(`posts(where id >= 14) { author.name uk: author(where country = "UK").id }`)
    == `[{"name":"Grace","uk":null},{"name":null,"uk":null},{"name":"Alan","uk":4}]`
}

test "a mistake is named, with its place" {
  through_posts =
    "a path can't go through the list posts, which takes count(), sum(), min() or max()"
  for (request, expected) in [
    (`authors { posts.title }`, "11: {through_posts}"),
    (`posts.count`, "1: {through_posts}"),
    (`posts { author.count() }`, "9: author is a single child, and only a list has a total"),
    (`posts.sum(title)`, "11: sum adds ints, but title is a text"),
    (`posts.sum(draft)`, "11: sum adds ints, but draft is a bool"),
    (`posts.count() { id }`, "15: a path or a total can't have braces"),
    (`posts { author.name { id } }`, "21: a path or a total can't have braces"),
    (`posts { author.age }`, "16: authors has no column age"),
    (`posts.max()`, "11: expected a column"),
    (`posts { id author.id }`, "12: id is asked for twice, so give one another name"),
  ] {
    expect printed(request) == expected
  }
}
