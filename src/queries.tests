// Compares the engine with a model that runs one plain search for each parent, on random schemas,
// rows and requests. The model calls none of the engine's code.
import json
import random { Rng }
import system { FakeDisk }
import ./batches { Batch }
import ./changes
import ./routes
import ./values { Value }

with Fs, Disk, FileInfo, FileControl = FakeDisk.new()

// There are two tables, t0 and t1, with these columns. The model holds every value as a number.
table Column {
  id
  parent
  number
  word
  flag
}

type Cell = Int?
type Record = List<Cell>

const words: List<Text> = ["", "a", "a b", "ab", "é"]  // in ascending order

fn Column.random_cell(self, edit rng: Rng) -> Cell {
  match self {
    :id => rng.below(40)
    :flag => rng.below(2)
    _ if rng.below(6) == 0 => none
    :parent => rng.below(12)
    :number => rng.below(5) - 2
    :word => rng.below(words.size)
  }
}

fn Column.spell(self, cell: Cell) -> Text {
  value = cell else return "null"
  match self {
    :word => "\"{words[value]}\""
    :flag => "{value == 1}"
    else => "{value}"
  }
}

table Link | is_list: Bool | own: Column | theirs: Column | is_other_table: Bool {
  children | true          | :id         | :parent        | true
  peers    | true          | :number     | :number        | false
  namesake | true          | :word       | :word          | true
  by_key   | true          | :parent     | :id            | false
  owner    | false         | :parent     | :id            | true
}

fn Link.target(self, from_table: Int) -> Int {
  if @is_other_table { 1 - from_table } else { from_table }
}

fn pick<T: Copy>(edit rng: Rng, choices: [T]) -> T { choices[rng.below(choices.size)] }

fn random_columns(edit rng: Rng, count: Int) -> List<Column> {
  var columns = Column.all.map(column => column)
  rng.shuffle(edit columns)
  copy columns[..count]
}

fn random_schema(edit rng: Rng) -> Text {
  var text = ""
  for number in 0..2 {
    text.add(
      "table t{number} \{ key id: int, parent: int?, number: int?, word: text?, flag: bool\n"
    )
    for link in Link.all {
      text.add(if link.is_list { "many" } else { "one" })
      text.add(" {link.name}: t{link.target(number)}.{link.theirs.name} = {link.own.name}\n")
    }

    for _ in 0..rng.below(12) {
      columns = random_columns(edit rng, 1 + rng.below(3))
      text.add("index ({columns.map(column => column.name).join(", ")})\n")
    }

    text.add("}\n")
  }

  text
}

// Makes random changes to the model, and returns them as the input for a write.
fn random_changes(edit rng: Rng, edit model: [List<Record>]) -> Text {
  var lines = ""
  for _ in 0..rng.below(80) {
    number = rng.below(2)
    record = Column.all.map(column => column.random_cell(edit rng))
    model[number].retain(other => other[0] != record[0])
    if rng.below(5) == 0 {
      lines.add("\{\"delete\": \"t{number}\", \"key\": {Column.id.spell(record[0])}}\n")
    } else {
      model[number].push(record)
      lines.add("\{\"put\": \"t{number}\", \"row\": \{{members_of(record).join(",")}}}\n")
    }
  }

  lines
}

fn members_of(record: Record) -> List<Text> {
  Column.all.map(column => "\"{column.name}\":{column.spell(record[Int(column)])}")
}

type Test = compare(Column, Text, Cell) | among(Column, List<Cell>) | neither(List<Test>)

fn random_test(edit rng: Rng) -> Test {
  column = pick(edit rng, Column.all)
  cell = column.random_cell(edit rng)
  match rng.below(8) {
    0 => :neither([random_test(edit rng), random_test(edit rng)])
    1 | 2 => :among(column, List.filled_by(rng.below(4), _ => column.random_cell(edit rng)))
    3 | 4 => :compare(column, "=", cell)
    else => :compare(
      column,
      if cell is none { "!=" } else { pick(edit rng, ["!=", "<", "<=", ">", ">="]) },
      cell,
    )
  }
}

fn Test.spell(self) -> Text {
  match self {
    :compare(column, symbol, cell) => "{column.name} {symbol} {column.spell(cell)}"
    :among(column, cells) => "{column.name} in ({cells.map(cell => column.spell(cell)).join(", ")})"
    :neither(tests) => "not ({tests.map(inner => inner.spell()).join(" or ")})"
  }
}

fn Test.passes(self, record: Record) -> Bool {
  match self {
    :compare(column, "=", cell) => record[Int(column)] == cell
    :compare(column, "!=", cell) => record[Int(column)] != cell
    :compare(column, symbol, cell) => {
      (some(a), some(b)) = (record[Int(column)], cell) else return false
      if a == b { symbol.contains("=") } else { symbol.starts_with("<") == (a < b) }
    }
    :among(column, cells) => cells.has(record[Int(column)])
    :neither(tests) => not tests.any(inner => inner.passes(record))
  }
}

type Ask { tests: List<Test>, order: List<(Column, Bool)>, limit: Int?, inner: List<(Link, Ask)> }

fn random_ask(edit rng: Rng, depth: Int) -> Ask {
  Ask {
    tests: List.filled_by(pick(edit rng, [0, 0, 1, 1, 2, 3]), _ => random_test(edit rng)),
    order: random_columns(edit rng, rng.below(3)).map(column => (column, rng.below(2) == 0)),
    limit: if rng.below(3) == 0 { none } else { pick(edit rng, [0, 1, 1, 2, 2, 3, 6]) },
    inner: List.filled_by(
      rng.below(depth + 1),
      _ => (pick(edit rng, Link.all), random_ask(edit rng, depth - 1)),
    ),
  }
}

fn Ask.spell(self) -> Text {
  var text = "("
  if not @tests.is_empty() {
    text.add("where {@tests.map(each => each.spell()).join(" and ")}")
  }

  terms = @order.map(((column, is_down)) => "{column.name} {if is_down { "desc" } else { "asc" }}")
  if not terms.is_empty() { text.add(" order by {terms.join(", ")}") }
  if @limit is some(limit) { text.add(" limit {limit}") }
  text.add(`) { id parent number word flag`)
  for i, (link, inner) in @inner { text.add(" field{i}: {link.name}{inner.spell()}") }
  text + " }"
}

fn Ask.position_of(self, record: Record) -> List<Int> {
  is_last_down = @order.last()?.1 else false
  (@order + [(Column.id, is_last_down)]).map(((column, is_down)) => {
    rank = record[Int(column)] else -1000
    if is_down { -rank } else { rank }
  })
}

fn Ask.chosen(self, records: [Record]) -> List<Record> {
  ordered = records
    .filter(record => @tests.all(each => each.passes(record)))
    .sorted_by(record => @position_of(record))

  copy ordered.first_items(@limit else ordered.size)
}

// Returns the objects that this level makes of some records of a table.
fn Ask.objects(self, model: [List<Record>], number: Int, records: [Record]) -> List<Text> {
  @chosen(records).map(record => {
    var members = members_of(record)
    for i, (link, inner) in @inner {
      key = record[Int(link.own)]
      related = model[link.target(number)].filter(
        other => key is not none and other[Int(link.theirs)] == key
      )
      found = inner.objects(model, link.target(number), related)
      members.push(
        "\"field{i}\":"
          + if link.is_list { "[{found.join(",")}]" } else { found.first() else "null" }
      )
    }

    "\{{members.join(",")}}"
  })
}

fn Ask.list_count(self) -> Int {
  @inner.sum(((link, inner)) => Int(link.is_list) + inner.list_count())
}

fn output_for(request: Str) -> Text {
  var output = List<u8>()
  answer(store.open("db"), request, shows_plans: true, piece => output.extend(piece))
  output.utf8_lossy()
}

test "every answer is the one that a search for each parent gives" (seed: u64) {
  var rng = random.new(seed), model = List.filled(2, List<Record>())
  for _ in 0..3 {
    catalog.define("db", random_schema(edit rng))
    changes.write("db", random_changes(edit rng, edit model))
    for _ in 0..10 {
      ask = random_ask(edit rng, 2)
      expected = "[{ask.objects(model, 0, model[0]).join(",")}]"
      output = output_for("t0{ask.spell()}")
      expect json.normalize(output.cut_text("\n\n").0) == json.normalize(expected)
      expect output.count("\nquery ") == 1 + ask.list_count()
    }
  }
}

// The planner scans tables as small as these, so this tries the routes that it would pass over.
test "every route gives each parent the rows that the model does" (seed: u64) {
  var rng = random.new(seed), model = List.filled(2, List<Record>())
  for _ in 0..3 {
    catalog.define("db", random_schema(edit rng))  // Indexes come and go between the writes.
    changes.write("db", random_changes(edit rng, edit model))
  }

  var database = store.open("db")
  declared = catalog.schema_of(database)

  for _ in 0..60 {
    ask = random_ask(edit rng, 0)
    selection = requests.parse("t0{ask.spell()}", declared).selection
    column: Size? = if rng.below(3) == 0 {
      none
    } else {
      Size(Int(pick(edit rng, [Column.id, :parent, :number])))
    }

    parents: List<Cell> = if column is none { [none] } else { [-1, 0, 2, 7] }
    keys = parents.map(parent => if parent is some(number) {
      Value.int(number)
    } else {
      batches.top_key
    })

    for route in routes.all(declared.tables[0], selection, column) {
      var batch = Batch.new(selection, column, keys)
      _ = execution.read_rows(edit database, declared.tables[0], route, keys, edit batch)
      lists = batch.finish()
      for i, parent in parents {
        related = model[0].filter(record => column.map(at => record[at] == parent) else true)
        expect lists[keys[i]].map(kept => kept.row[0].json())
          == ask.chosen(related).map(record => Column.id.spell(record[0]))
      }
    }
  }
}
