fn people() -> Schema {
  schema.parse(`table people { key id: int, name: text?, admin: bool }`)
}

fn parse(text: Str) -> Filter {
  var input = syntax.scanner(text), selection = Selection { table: 0 }
  filter = read(edit input, people(), edit selection)
  input.expect_end()
  filter
}

const rows: List<Row> = [
  [:int(1), :text("a"), :bool(true)],
  [:int(2), :text("b\"\\"), :bool(false)],
  [:int(3), :null, :bool(false)],
]

fn matching(text: Str) -> Text {
  filter = parse(text)
  rows.filter(row => filter.accepts(row)).map(row => row[0].json()).join(" ")
}

test matching {
  `id = 2`                       => "2"
  `id != 2`                      => "1 3"
  `id < 2`                       => "1"
  `id <= 2`                      => "1 2"
  `id > 2`                       => "3"
  `id >= 2`                      => "2 3"
  `id > -9223372036854775808`    => "1 2 3"
  `id in (3, 1, 7)`              => "1 3"
  `id in ()`                     => ""
  `name = "b\"\\"`               => "2"
  `name = null`                  => "3"
  `name != "a"`                  => "2 3"
  `name < "b"`                   => "1"
  `not name < "b"`               => "2 3"
  `name in ("a", null)`          => "1 3"
  `admin`                        => "1"
  `admin = false`                => "2 3"
  `id = 3 or id = 1 and admin`   => "1 3"
  `(id = 3 or id = 1) and admin` => "1"
  `not admin and id < 3`         => "2"
}

fn error_in(text: Str) -> Text {
  _ = parse(text) catch scan.ParseError(e) { return "{e.column}: {e.message}" }
  "none"
}

test error_in {
  `admin = 1`                => "9: expected a value of type bool for admin"
  `name = a`                 => "8: expected a value of type text for name"
  `age = 1`                  => "1: people has no column age"
  `id`                       => "3: expected a comparison, such as = or <"
  `id = "1"`                 => "6: expected a value of type int for id"
  `id = 9223372036854775808` => "6: expected a value of type int for id"
  `name = "a`                => "8: expected a value of type text for name"
  `name < null`              => "8: null can only be compared by = or !="
  `admin and`                => "10: expected a column"
}

test "nested conjunctions are flattened" {
  expect parse("admin and (id > 1 and (id < 5 or id = 9))").conditions()
    == [parse("admin"), parse("id > 1"), parse("id < 5 or id = 9")]
}

test "a screen has just the conditions whose columns are all known" {
  filter = parse(`id > 1 and not admin and (id < 5 and (id = 2 or admin)) and name in ("a")`)
  expect filter.screen([true, true]).conditions()
    == parse(`id > 1 and id < 5 and name in ("a")`).conditions()
}

test "a filter that's nested too deeply is refused" {
  expect parse("(".repeat(10_000)) fails TooDeep {}
}

test "a filter is written as it was read" {
  text = `(id < 2 and not admin = true) or not (name in ("\n", null) or id != -1)`
  expect parse(text).spell(people().tables[0]) == text
}
