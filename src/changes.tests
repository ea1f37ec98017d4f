fn notes() -> Schema {
  schema.parse(`table notes { body: text?, key id: int, done: bool }`)
}

test "the last change to a key wins, and an optional column may be left out" {
  input = [
    `{"put": "notes", "row": {"id": 1, "body": "a", "done": false}}`,
    `{"delete": "notes", "key": 2}`,
    "",
    `{"put": "notes", "row": {"id": 2, "done": true}}`,
    `{"delete": "notes", "key": 1}`,
  ].join("\r\n")

  [rows] = parse(input, notes()) else panic("there's one table")
  row: Row = [:null, :int(2), :bool(true)]
  expect rows.size == 2 and rows[:int(1)] is none and rows[:int(2)] == row
}

fn problem_in(line: Str) -> Text {
  _ = parse(line, notes()) catch BadChange(e) { return e.problem }
  "none"
}

test problem_in {
  `[]`                                  => `must be an object with "put" or "delete"`
  `{"put"`                              => "must be JSON, but ends too soon"
  `{"put": "nots", "row": {}}`          => "put: isn't a table"
  `{"put": "notes"}`                    => "row: is needed"
  `{"put": "notes", "delete": "notes"}` => "delete: isn't allowed here"
  `{"put": "notes", "row": {"id": 1}}`  => "row.done: is needed"
  `{"put": "notes", "row": {"id": null, "done": true}}` => "row.id: is needed"
  `{"put": "notes", "row": {"id": 1, "done": 1}}` => "row.done: must be true or false"
  `{"put": "notes", "row": {"id": 1, "done": true, "tag": 1}}` => "row.tag: isn't a column"
  `{"delete": "notes", "key": 1.5}`     => "key: must be a whole number"
  `{"delete": "notes", "key": 9223372036854775808}` => "key: must be a whole number"
}
