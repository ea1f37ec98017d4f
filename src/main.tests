// These tests run the real main on a simulated machine.
import file_details
import io
import json
import shlex
import sim
import server/scenarios {
  CommandResult, check_all_or_nothing, check_concurrent, read_file_bytes, run_command, write_file,
}
import ./samples { blog_rows, blog_schema }

const latest_request: [u8] = embed "../examples/latest.request"
const latest_result: [u8] = embed "../examples/latest.json"
const latest_plans: [u8] = embed "../examples/latest.plans"

// Two writes that change the same row, and more than one tree each.
const move = `{"put": "comments", "row": {"id": 100, "post_id": 13, "body": "Moved"}}`
  + "\n"
  + `{"delete": "posts", "key": 11}`

const rename = `{"put": "comments", "row": {"id": 100, "post_id": 10, "body": "Renamed"}}`
  + "\n"
  + `{"put": "authors", "row": {"id": 1, "name": "Augusta"}}`

fn with_files(scene: fn()) {
  scenarios.run(
    main,
    autostart: false,
    files: [("schema", blog_schema), ("rows", blog_rows), ("move", move), ("rename", rename)],
    scene,
  )
}

fn with_blog(scene: fn()) {
  with_files(() => {
    expect run_command("define db schema") == CommandResult {}
    expect run_command("write db rows") == CommandResult {}
    scene()
  })
}

fn failure(exit_code: Int, message: Str) -> CommandResult {
  CommandResult { exit_code, stderr: "nest: {message}\n" }
}

test "a database keeps its schema" with scenarios {
  with_files(() => {
    expect run_command("schema db") == failure(2, "there's no database in that folder")
    expect run_command("define db schema") == CommandResult {}
    expect run_command("define db -", input: blog_schema) == CommandResult {}
    expect run_command("schema db").stdout.bytes == blog_schema
    expect run_command("define db -", input: `table t { key a: int }`)
      == failure(1, "the table authors can't be dropped")
  })
}

test "a schema that can't be read creates nothing" with scenarios {
  with_files(() => {
    expect run_command("define db other") == failure(2, "other: no such file or folder")
    expect run_command("define db -", input: "\ntabel")
      == failure(1, "line 2, column 1: expected a table")
    expect run_command("schema db").exit_code == 2
  })
}

test "whatever fails, a database is created whole or not at all" with scenarios {
  with_files(() => check_all_or_nothing("define db schema", reads: ["schema db"]))
}

test "a bad change is reported with its line" with scenarios {
  with_blog(() => {
    expect run_command("write db -", input: "\n" + `{"delete": "post", "key": 10}`)
      == failure(1, "line 2: delete: isn't a table")
    expect run_command("write other rows") == failure(2, "there's no database in that folder")
  })
}

test "half a surrogate pair is refused, and a whole one is its character" with scenarios {
  half = each(`\ud83d`, `\ude00`, `\ude00\ud83d`)
  with_files(() => {
    expect run_command("define db -", input: `table tags { key name: text }`) == CommandResult {}
    for name in [`\ufffd`, `\ud83d\ude00`, `\\ud83d`] {
      put = `{"put": "tags", "row": {"name": "` + name + `"}}`
      expect run_command("write db -", input: put) == CommandResult {}
    }

    for change in [
      `{"put": "tags", "row": {"name": "` + half + `"}}`,
      `{"delete": "tags", "key": "` + half + `"}`,
    ] {
      expect run_command("write db -", input: change)
        == failure(1, "line 1: has half of a surrogate pair, which isn't a character")
    }

    expect run_command("query db -", input: `tags(where name = "` + half + `")`)
      == failure(1, "line 1, column 19: expected a value of type text for name")
    expect answer_to(`tags(where name in ("\ufffd", "\ud83d\ude00", "\\ud83d"))`)
      == json.normalize(`[{"name": "\\ud83d"}, {"name": "\ufffd"}, {"name": "😀"}]`)
  })
}

test "authors come with their latest posts, and those with their comments" with scenarios {
  with_blog(() => {
    expect run_command("query db -", input: latest_request)
      == CommandResult { stdout: latest_result.utf8_lossy() }
  })
}

fn answer_to(request: Str) -> Text {
  json.normalize(run_command(shlex.join(["query", "db", request])).stdout)
}

test "sibling lists don't multiply each other" with scenarios {
  with_blog(() => {
    expect answer_to(`posts(where id = 12) { a: comments { id } b: comments { id } }`)
      == `[{"a":[{"id":100},{"id":101}],"b":[{"id":100},{"id":101}]}]`
  })
}

test "a single child that's filtered out or deleted is null, and its parent stays" with scenarios {
  with_blog(() => {
    expect answer_to(`comments { author(where country = "US") { id } }`)
      == `[{"author":{"id":2}},{"author":null},{"author":null}]`
    expect run_command("write db -", input: `{"delete": "posts", "key": 12}`) == CommandResult {}
    expect answer_to(`comments { post { id } }`)
      == `[{"post":null},{"post":null},{"post":{"id":13}}]`
  })
}

test "a bad request is reported with its place" with scenarios {
  with_blog(() => {
    expect run_command("query db -", input: `authors { title }`)
      == failure(1, "line 1, column 11: authors has no column or relation title")
    expect run_command("query db -", input: "posts(where " + "(".repeat(600))
      == failure(1, "the request is nested too deeply")
  })
}

test "a total is printed on one line, and a mistake in one prints no result" with scenarios {
  with_blog(() => {
    expect run_command("query db 'authors.sum(posts.count())'") == CommandResult { stdout: "5\n" }
    expect run_command("query db 'posts.sum(title)'")
      == failure(1, "line 1, column 11: sum adds ints, but title is a text")
    expect run_command("query db -", input: "posts.max(" + "author.posts.max(".repeat(250))
      == failure(1, "the request is nested too deeply")
  })
}

test "the flat plans follow the result" with scenarios {
  with_blog(() => {
    expect run_command("query db - --plans", input: latest_request).stdout.bytes
      == concat([latest_result, "\n", latest_plans])
  })
}

const read_all = `query db 'authors { name posts { id comments } }'`

table Writer    | arguments: Str {
  move_comment  | "write db move"
  rename_author | "write db rename"
  compact       | "compact db"
}

test "whatever fails, a write happens whole or not at all" with scenarios {
  writer = each(Writer.move_comment, :compact)
  with_blog(() => check_all_or_nothing(writer.arguments, reads: [read_all]))
}

test "two writers at once act as if one ran after the other" with scenarios {
  (first, second) = (each(Writer.all), each(Writer.all))
  with_blog(() => check_concurrent(first.arguments, second.arguments, reads: [read_all]))
}

test "a query beside a writer sees the state before it or after it" with scenarios {
  writer = each(Writer.all).arguments
  (first, second) = each((read_all, writer), (writer, read_all))
  with_blog(() => check_concurrent(first, second, reads: [read_all]))
}

// The query may find no head, and then the nodes of the first write.
test "a query doesn't take a database that's being created for a damaged one" with scenarios {
  operation = each(1..=20)
  with_files(() => {
    io.make_folders("db")
    (found, created) = sim.pause_at_file_operation(
      operation,
      1m,
      () => run_command("schema db"),
      _ => {
        writers = ["define db schema", "write db rows"].map(command => run_command(command))
        expect writers == [CommandResult {}, CommandResult {}]
      },
    )

    if operation == 20 { expect created is none }  // So no operation was left out.
    expect found == failure(2, "there's no database in that folder")
      or found == CommandResult { stdout: blog_schema.utf8_lossy() }
  })
}

test "writers take turns even in two databases that share files by hard links" with scenarios {
  (first, second) = (each(Writer.move_comment, :compact), each(Writer.rename_author, :compact))
  with_blog(() => {
    io.make_folders("copy")
    for name in ["head", "nodes-1"] { file_details.make_hard_link("db/{name}", "copy/{name}") }
    check_concurrent(first.arguments, second.arguments.replace("db", "copy"), reads: [
      read_all,
      read_all.replace("db", "copy"),
    ])
  })
}

// What `read_all` prints for the databases in two folders.
fn contents_of(first: Str, second: Str) -> List<CommandResult> {
  [first, second].map(folder => run_command(read_all.replace("db", folder)))
}

fn swap_names() {
  io.rename("db", "between")
  io.rename("other", "db")
  io.rename("between", "other")
}

test "if two databases swap names during a command, it acts on just one of them" with scenarios {
  command = each(Writer.move_comment.arguments, Writer.compact.arguments, read_all)
  operation = each(1..=60)
  with_blog(() => {
    // Each database has a twin, which the command runs on undisturbed.
    for folder in ["twin", "other", "other_twin"] {
      expect run_command("define {folder} schema") == CommandResult {}
      expect run_command("write {folder} rows") == CommandResult {}
    }

    for folder in ["other", "other_twin"] {
      expect run_command("write {folder} rename") == CommandResult {}
      expect run_command("compact {folder}") == CommandResult {}
    }

    before = contents_of("db", "other")
    results = ["twin", "other_twin"].map(folder => run_command(command.replace("db", folder)))
    after = contents_of("twin", "other_twin")

    (result, swapped) =
      sim.pause_at_file_operation(operation, 1m, () => run_command(command), _ => swap_names())
    if swapped is not none { swap_names() }
    if operation == 60 { expect swapped is none }  // So no operation was left out.

    found = contents_of("db", "other")
    expect (result == results[0] and found == [after[0], before[1]])
      or (result == results[1] and found == [before[0], after[1]])
  })
}

fn blog_schema_with(old_text: Str, new_text: Str) -> Text {
  blog_schema.utf8_lossy().replace(old_text, new_text)
}

test "a new schema can add a table, but can't change a column or a key" with scenarios {
  with_blog(() => {
    expect run_command("define db -", input: blog_schema_with("name: text", "name: int"))
      == failure(1, "the columns and key of authors can't be changed")
    rekeyed = blog_schema_with("key id: int\n  post_id: int", "id: int\n  key post_id: int")
    expect run_command("define db -", input: rekeyed)
      == failure(1, "the columns and key of comments can't be changed")
    expect run_command("define db -", input: concat([`table tags { key id: int }`, blog_schema]))
      == CommandResult {}
    expect answer_to("tags") == "[]"
    expect run_command("query db -", input: latest_request).stdout.bytes == latest_result
  })
}

test "whatever fails, an index is built whole or not at all" with scenarios {
  with_blog(
    () => check_all_or_nothing(
      "define db -",
      input: blog_schema_with("index (post_id)", "index (body)"),
      reads: [`query db --plans 'comments(where body = "First")'`],
    )
  )
}

test "each kind of failure has its exit code" with scenarios {
  with_blog(() => {
    expect run_command("query db").exit_code == 2
    expect run_command("query db -", input: [255]).exit_code == 2
    expect run_command("write . rows") == failure(2, "there's no database in that folder")
    write_file("db/head", "scribble")
    expect run_command("query db authors")
      == failure(3, "the database is damaged: the head fails its checksum")
  })
}

test "a database that has lost its head is damaged, and not absent" with scenarios {
  with_blog(() => {
    io.remove("db/head")
    expect run_command(each("query db authors", "schema db"))
      == failure(3, "the database is damaged: the head is missing")
  })
}

test "every command that needs a file reports its loss as damage" with scenarios {
  (name, is_removed) = (each("head", "nodes-1"), each(true, false))
  with_blog(() => {
    if is_removed { io.remove("db/{name}") } else { write_file("db/{name}", "") }
    for command in [read_all, "write db move", "define db schema", "compact db"] {
      found = run_command(command)
      expect found.exit_code == 3 and found.stdout == "" and found.stderr.contains("is damaged")
    }
  })
}

type Harm = flip_a_bit | zero_a_stretch | cut_short

fn Harm.apply(self, edit contents: List<u8>, at: Size) {
  match self {
    :flip_a_bit => contents[at] ^= 1 << (at % 8)
    :zero_a_stretch => for edit byte in contents[at..min(at + 512, contents.size)] { byte = 0 }
    :cut_short => contents.truncate(at)
  }
}

fn is_right_or_damaged(found: CommandResult, right: CommandResult) -> Bool {
  found == right
    or (found.exit_code == 3 and found.stdout == "" and found.stderr.contains("is damaged"))
}

test "damage gives an error or the right answer, even after a write or a compaction" (
  position: u16,
  harm: Harm,
  writer: Writer,
) with scenarios {
  path = each("db/head", "db/nodes-1")
  with_blog(() => {
    before = run_command(read_all)
    for command in [
      "define sound schema",
      "write sound rows",
      writer.arguments.replace("db", "sound"),
    ] {
      expect run_command(command) == CommandResult {}
    }

    after = run_command(read_all.replace("db", "sound"))

    var contents = read_file_bytes(path) else panic("a database has both files")
    harm.apply(edit contents, Int(position) % contents.size)
    write_file(path, contents)

    expect is_right_or_damaged(run_command(read_all), before)
    written = run_command(writer.arguments)
    expect is_right_or_damaged(written, CommandResult {})
    expect is_right_or_damaged(
      run_command(read_all),
      if written.exit_code == 0 { after } else { before },
    )
  })
}

test "nodes that are sound, but from another database, are damage" with scenarios {
  with_blog(() => {
    expect run_command("define other schema") == CommandResult {}
    expect run_command("write other -", input: blog_rows.replace("Ada", "Eve")) == CommandResult {}
    write_file("db/nodes-1", read_file_bytes("other/nodes-1") else panic("it was just written"))
    expect run_command("query db authors").exit_code == 3
  })
}
