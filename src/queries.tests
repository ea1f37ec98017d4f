// Compares the engine with a model that runs one plain search for each parent, on random schemas,
// rows and requests. The model calls none of the engine's code.
import json
import random { Rng }
import scan
import system { FakeDisk }
import ./batches { Batch }
import ./changes
import ./costs
import ./lookups { Lookups }
import ./reading
import ./routes { KeyRange, Route }
import ./values { Kind, Value }

with Fs, Disk, FileInfo, FileControl = FakeDisk.new()

// There are two tables, t0 and t1, with these columns, though each declares them in its own order.
table Column {
  id
  parent
  number
  word
  flag
}

// The model holds each value as its rank among those that its column can have.
type Cell = Int?
type Record = List<Cell>

const words: List<Text> = ["", "a", "a b", "ab", "é"]
const numbers: List<Int> = [Int.min_value(), -1, 0, 1, Int.max_value()]

// A large table takes several nodes, and has more parents than the planner measures.
table Scale | key_count: Size | depth: Int {
  small     | 40              | 2
  large     | 700             | 1
}

// What stays the same when a database gets a new schema.
type World {
  scale: Scale,
  key_kind: Kind,
  keys: List<Value>,            // what `id` and `parent` can be, in ascending order
  layouts: List<List<Column>>,  // each table's columns, as it declares them
}

fn random_world(edit rng: Rng, scale: Scale, key_kind: Kind) -> World {
  World {
    scale,
    key_kind,
    keys: ascending_keys(key_kind, scale.key_count),
    layouts: List.filled_by(2, _ => random_columns(edit rng, Column.all.size)),
  }
}

fn ascending_keys(kind: Kind, count: Size) -> List<Value> {
  match kind {
    :bool => [:bool(false), :bool(true)]
    :int => List.filled_by(count, rank => {
      if rank == 0 { return Value.int(Int.min_value()) }
      Value.int(if rank == count - 1 { Int.max_value() } else { 100 * (rank - count / 2) })
    })
    :text => List.filled_by(count, rank => text_key(rank)).sorted().map(text => Value.text(text))
  }
}

// The first is empty, many are the start of others, and they have the least and greatest
// characters.
fn text_key(number: Int) -> Text {
  if number == 0 { return "" }
  text_key((number - 1) / 4) + ["\0", "a long key ", "é", "\u{10FFFF}"][(number - 1) % 4]
}

fn World.random_cell(self, edit rng: Rng, column: Column) -> Cell {
  match column {
    :id => rng.below(@keys.size)
    :flag => rng.below(2)
    _ if rng.below(6) == 0 => none
    :parent => min(3 * rng.below(@keys.size / 3 + 2), @keys.size - 1)  // Most keys are childless.
    :number => rng.below(numbers.size)
    :word => rng.below(words.size)
  }
}

fn World.value(self, column: Column, cell: Cell) -> Value {
  rank = cell else return :null
  match column {
    :id | :parent => @keys[rank]
    :number => :int(numbers[rank])
    :word => :text(words[rank])
    :flag => :bool(rank == 1)
  }
}

fn World.spell(self, column: Column, cell: Cell) -> Text {
  match @value(column, cell) {
    :null => "null"
    :bool(flag) => "{flag}"
    :int(number) => "{number}"
    :text(text) => json.quote(text)
    :wide(_) => panic("no column holds a wide number")
  }
}

fn World.declaration(self, column: Column) -> Text {
  match column {
    :id => "key id: {@key_kind.name}"
    :parent => "parent: {@key_kind.name}?"
    :number => "number: int?"
    :word => "word: text?"
    :flag => "flag: bool"
  }
}

table Link | is_list: Bool | own: Column | theirs: Column | is_other_table: Bool {
  children | true          | :id         | :parent        | true
  peers    | true          | :number     | :number        | false
  namesake | true          | :word       | :word          | true
  by_key   | true          | :parent     | :id            | false
  owner    | false         | :parent     | :id            | true
}

fn Link.target(self, from_table: Int) -> Int {
  if @is_other_table { 1 - from_table } else { from_table }
}

fn pick<T: Copy>(edit rng: Rng, choices: [T]) -> T { choices[rng.below(choices.size)] }

fn random_columns(edit rng: Rng, count: Int) -> List<Column> {
  var columns = Column.all.map(column => column)
  rng.shuffle(edit columns)
  copy columns[..count]
}

fn World.random_schema(self, edit rng: Rng) -> Text {
  var text = ""
  for number, layout in @layouts {
    text.add("table t{number} \{ {layout.map(column => @declaration(column)).join(", ")}\n")
    for link in Link.all {
      text.add(if link.is_list { "many" } else { "one" })
      text.add(" {link.name}: t{link.target(number)}.{link.theirs.name} = {link.own.name}\n")
    }

    for _ in 0..rng.below(12) {
      columns = random_columns(edit rng, 1 + rng.below(3))
      text.add("index ({columns.map(column => column.name).join(", ")})\n")
    }

    text.add("}\n")
  }

  text
}

// Makes random changes to the model, and returns them as the input for a write.
fn World.random_changes(self, edit rng: Rng, edit model: [List<Record>]) -> Text {
  var lines = ""
  for _ in 0..rng.below(2 * @scale.key_count) {
    number = rng.below(2)
    record = Column.all.map(column => @random_cell(edit rng, column))
    model[number].retain(other => other[0] != record[0])
    if rng.below(5) == 0 {
      lines.add("\{\"delete\": \"t{number}\", \"key\": {@spell(:id, record[0])}}\n")
    } else {
      model[number].push(record)
      lines.add("\{\"put\": \"t{number}\", \"row\": \{{@members_of(record).join(",")}}}\n")
    }
  }

  lines
}

fn World.members_of(self, record: Record) -> List<Text> {
  Column.all.map(column => "\"{column.name}\":{@spell(column, record[Int(column)])}")
}

// A path has no function, and `count` ignores its inner term.
type Term = own(Column) | through(link: Link, ask: Ask, function: Text?, inner: Term)

// A count or a sum is held as itself, and any other value as its rank in the column that it's from.
type Amount = i128?

fn World.random_term(self, edit rng: Rng, reach: Int) -> Term {
  if reach == 0 or rng.below(2) == 0 { return :own(pick(edit rng, Column.all)) }
  @random_related(
    edit rng,
    reach,
    if rng.below(3) == 0 { :owner } else { pick(edit rng, Link.all) },
  )
}

fn World.random_related(self, edit rng: Rng, reach: Int, link: Link) -> Term {
  ask = if rng.below(3) == 0 { Ask {} } else { @random_ask(edit rng, 0, reach - 1) }
  if not link.is_list {
    return :through(link, ask.allowed_for(link), none, @random_term(edit rng, reach - 1))
  }

  function = pick(edit rng, ["count", "sum", "sum", "min", "max"])
  var inner = if function == "count" { Term.own(:id) } else { @random_term(edit rng, reach - 1) }
  if function == "sum" and inner.origin() is some(column) and @value(column, 0) is not :int(_) {
    inner = :own(:number)
  }

  :through(link, ask, function, inner)
}

// Returns the column whose values the term has, or none for a count or a sum.
fn Term.origin(self) -> Column? {
  match self {
    :own(column) => column
    :through(_, _, function, inner) => if function == "count" or function == "sum" {
      none
    } else {
      inner.origin()
    }
  }
}

fn Term.spell(self, world: World) -> Text {
  match self {
    :own(column) => column.name
    :through(link, ask, function, inner) => {
      start = link.name + ask.spell_options(world)
      called = function else return "{start}.{inner.spell(world)}"
      "{start}.{called}({if called == "count" { "" } else { inner.spell(world) }})"
    }
  }
}

fn Term.spell_amount(self, world: World, amount: Amount) -> Text {
  number = amount else return "null"
  if @origin() is some(column) { world.spell(column, Int(number)) } else { number.text() }
}

fn Term.random_amount(self, world: World, edit rng: Rng) -> Amount {
  if @origin() is some(column) {
    return world.random_cell(edit rng, column).map(rank => i128(rank))
  }

  if rng.below(8) == 0 { none } else { i128(pick(edit rng, numbers + [0, 1, 2, 3])) }
}

// One of the model's tables.
type View { world: read World, model: [List<Record>], number: Int }

fn View.across(self, link: Link) -> View {
  View { world: @world, model: @model, number: link.target(@number) }
}

fn View.related_to(self, record: Record, link: Link) -> List<Record> {
  key = record[Int(link.own)]
  @model[link.target(@number)].filter(other => key is not none and other[Int(link.theirs)] == key)
}

// Fetches the list, and works the total out from that.
fn Term.amount_in(self, view: View, record: Record) -> Amount {
  match self {
    :own(column) => record[Int(column)].map(rank => i128(rank))
    :through(link, ask, function, inner) => {
      found = ask.chosen(view.across(link), view.related_to(record, link))
      inner.total_of(function, view.across(link), found)
    }
  }
}

fn Term.total_of(self, function: Text?, view: View, records: [Record]) -> Amount {
  amounts = records.filter_map(record => @amount_in(view, record))
  match function else "path" {
    "count" => i128(records.size)
    "min" => amounts.min()
    "max" => amounts.max()
    "sum" => {
      var sum = i128(0)
      for amount in amounts {
        sum += i128.parse(@spell_amount(view.world, amount)) catch _ { panic("it's an int") }
      }

      sum
    }
    else => amounts.first()
  }
}

fn Term.list_count(self) -> Int {
  :through(link, ask, _, inner) = self else return 0
  Int(link.is_list) + ask.list_count() + inner.list_count()
}

type Test = compare(Term, Text, Amount) | among(Term, List<Amount>) | neither(List<Test>)

fn World.random_test(self, edit rng: Rng, reach: Int) -> Test {
  term = @random_term(edit rng, reach)
  amount = term.random_amount(self, edit rng)
  match rng.below(8) {
    0 => :neither([@random_test(edit rng, reach), @random_test(edit rng, reach)])
    1 | 2 => :among(term, List.filled_by(rng.below(4), _ => term.random_amount(self, edit rng)))
    3 | 4 => :compare(term, "=", amount)
    else => :compare(
      term,
      if amount is none { "!=" } else { pick(edit rng, ["!=", "<", "<=", ">", ">="]) },
      amount,
    )
  }
}

fn Test.spell(self, world: World) -> Text {
  match self {
    :compare(term, symbol, amount) =>
      "{term.spell(world)} {symbol} {term.spell_amount(world, amount)}"
    :among(term, amounts) =>
      "{term.spell(world)} in ({amounts.map(each => term.spell_amount(world, each)).join(", ")})"
    :neither(tests) => "not ({tests.map(inner => inner.spell(world)).join(" or ")})"
  }
}

fn Test.passes(self, view: View, record: Record) -> Bool {
  match self {
    :compare(term, "=", amount) => term.amount_in(view, record) == amount
    :compare(term, "!=", amount) => term.amount_in(view, record) != amount
    :compare(term, symbol, amount) => {
      (some(a), some(b)) = (term.amount_in(view, record), amount) else return false
      if a == b { symbol.contains("=") } else { symbol.starts_with("<") == (a < b) }
    }
    :among(term, amounts) => amounts.has(term.amount_in(view, record))
    :neither(tests) => not tests.any(inner => inner.passes(view, record))
  }
}

fn Test.list_count(self) -> Int {
  match self {
    :compare(term, _, _) | :among(term, _) => term.list_count()
    :neither(tests) => tests.sum(inner => inner.list_count())
  }
}

type Ask {
  tests: List<Test> = [],
  order: List<(Term, Bool)> = [],
  after: List<Amount>? = none,
  limit: Int? = none,
  inner: List<(Link, Ask)> = [],
  terms: List<Term> = [],  // more fields
}

// Braces nest up to `depth`, and paths and totals up to `reach`.
fn World.random_ask(self, edit rng: Rng, depth: Int, reach: Int = 0) -> Ask {
  var ask = Ask {
    tests: List.filled_by(pick(edit rng, [0, 0, 1, 1, 2, 3]), _ => @random_test(edit rng, reach)),
    order: random_columns(edit rng, rng.below(3)).map(column => {
      term = @random_term(edit rng, reach)
      (if term is :own(_) { Term.own(column) } else { term }, rng.below(2) == 0)
    }),
    limit: if rng.below(3) == 0 { none } else { pick(edit rng, [0, 1, 1, 2, 2, 3, 6]) },
    inner: List.filled_by(rng.below(depth + 1), _ => {
      link = pick(edit rng, Link.all)
      (link, @random_request(edit rng, depth - 1, reach).allowed_for(link))
    }),
  }

  if rng.below(3) == 0 {
    ask.after = ask.full_order().map(((term, _)) => {
      if rng.below(12) == 0 { none } else { term.random_amount(self, edit rng) }
    })
  }

  ask
}

fn Ask.allowed_for(self, link: Link) -> Ask {
  if link.is_list { self } else { Ask { ..self, after: none } }
}

fn World.random_request(self, edit rng: Rng, depth: Int, reach: Int) -> Ask {
  terms = List.filled_by(rng.below(2 * reach + 1), _ => @random_term(edit rng, reach))
  Ask { ..@random_ask(edit rng, depth, reach), terms }
}

fn Ask.spell_options(self, world: World) -> Text {
  var text = "("
  if not @tests.is_empty() {
    text.add("where {@tests.map(each => each.spell(world)).join(" and ")}")
  }

  terms =
    @order.map(((term, is_down)) => "{term.spell(world)} {if is_down { "desc" } else { "asc" }}")
  if not terms.is_empty() { text.add(" order by {terms.join(", ")}") }
  if @after is some(amounts) {
    order = @full_order()
    spelled = List.filled_by(order.size, i => order[i].0.spell_amount(world, amounts[i]))
    text.add(" after ({spelled.join(", ")})")
  }

  if @limit is some(limit) { text.add(" limit {limit}") }
  text + ")"
}

fn Ask.spell(self, world: World) -> Text {
  var text = @spell_options(world) + ` { id parent number word flag`
  for i, (link, inner) in @inner { text.add(" field{i}: {link.name}{inner.spell(world)}") }
  for i, term in @terms { text.add(" term{i}: {term.spell(world)}") }
  text + " }"
}

// Each term of the order, and then the key, unless the order already names it.
fn Ask.full_order(self) -> List<(Term, Bool)> {
  if @order.any(((term, _)) => term is :own(:id)) { return @order }
  @order + [(Term.own(:id), @order.last()?.1 else false)]
}

fn Ask.amounts_in(self, view: View, record: Record) -> List<Amount> {
  @full_order().map(((term, _)) => term.amount_in(view, record))
}

fn Ask.position_of(self, amounts: [Amount]) -> List<i128> {
  order = @full_order()
  List.filled_by(order.size, i => {
    rank = amounts[i] else -i128.max_value()
    if order[i].1 { -rank } else { rank }
  })
}

fn Ask.chosen(self, view: View, records: [Record]) -> List<Record> {
  start = @after.map(amounts => @position_of(amounts))
  ordered = records
    .filter(record => @tests.all(each => each.passes(view, record)))
    .map(record => (@position_of(@amounts_in(view, record)), record))
    .filter(pair => start is none or (start is some(first) and first < pair.0))
    .sorted_by(pair => pair.0[..])

  ordered.first_items(@limit else ordered.size).map(pair => pair.1)
}

// Returns the objects that this level makes of some records of a table.
fn Ask.objects(self, view: View, records: [Record]) -> List<Text> {
  @chosen(view, records).map(record => {
    var members = view.world.members_of(record)
    for i, (link, inner) in @inner {
      found = inner.objects(view.across(link), view.related_to(record, link))
      members.push(
        "\"field{i}\":"
          + if link.is_list { "[{found.join(",")}]" } else { found.first() else "null" }
      )
    }

    for i, term in @terms {
      members.push("\"term{i}\":{term.spell_amount(view.world, term.amount_in(view, record))}")
    }

    "\{{members.join(",")}}"
  })
}

fn Ask.list_count(self) -> Int {
  @inner.sum(((link, inner)) => Int(link.is_list) + inner.list_count())
    + @tests.sum(each => each.list_count())
    + @order.sum(((term, _)) => term.list_count())
    + @terms.sum(term => term.list_count())
}

fn output_for(request: Str) -> Text {
  var output = List<u8>()
  answer(store.open("db"), request, shows_plans: true, piece => output.extend(piece))
  output.utf8_lossy()
}

// Only spaces and line breaks may differ, so that a wide number is compared digit by digit.
fn squeezed(text: Str) -> Text { text.replace("\n", "").replace(" ", "") }

fn check_answers(seed: u64, scale: Scale, key_kind: Kind, reach: Int = 0) {
  var rng = random.new(seed), model = List.filled(2, List<Record>())
  world = random_world(edit rng, scale, key_kind)
  for _ in 0..3 {
    catalog.define("db", world.random_schema(edit rng))
    changes.write("db", world.random_changes(edit rng, edit model))
    view = View { world, model, number: 0 }
    for _ in 0..10 {
      ask = world.random_request(edit rng, scale.depth, reach)
      expected = "[{ask.objects(view, model[0]).join(",")}]"
      output = output_for("t0{ask.spell(world)}")
      expect json.normalize(output.cut_text("\n\n").0) == json.normalize(expected)
      expect squeezed(output.cut_text("\n\n").0) == squeezed(expected)
      expect output.count("\nquery ") == 1 + ask.list_count()
      if reach > 0 {
        check_total(view, world.random_related(edit rng, reach + 1, :peers))
      }
    }
  }
}

// Asks for the total of the whole table, in place of a relation.
fn check_total(view: View, total: Term) {
  :through(link, ask, function, inner) = total else panic("it's a total")
  expected = inner.total_of(function, view, ask.chosen(view, view.model[0]))
  output = output_for("t0" + total.spell(view.world).trim_prefix(link.name))
  expect output.cut_text("\n\n").0 == total.spell_amount(view.world, expected)
  expect output.count("\nquery ") == total.list_count()
}

test "every answer is the one that a search for each parent gives" (seed: u64) {
  check_answers(seed, :small, each(Kind.all))
}

test "so is every answer from large tables" {
  check_answers(each(1, 2, 3), :large, each(Kind.int, :text))
}

test "every path and total is what fetching its rows gives, wherever it's written" (seed: u64) {
  check_answers(seed, :small, each(Kind.all), reach: 1 + Int(seed % 2))
}

test "so is every path and total in large tables" {
  check_answers(each(4, 5, 6), :large, each(Kind.int, :text), reach: 1)
}

// Each page starts after the values that were printed for the last row of the one before.
fn check_pages(seed: u64, scale: Scale, key_kind: Kind, reach: Int) {
  var rng = random.new(seed), model = List.filled(2, List<Record>())
  world = random_world(edit rng, scale, key_kind)
  catalog.define("db", world.random_schema(edit rng))
  changes.write("db", world.random_changes(edit rng, edit model))
  for _ in 0..10 {
    whole = Ask { ..world.random_ask(edit rng, 0, reach), after: none, limit: none }
    terms = whole.full_order().map(((term, _)) => term.spell(world))
    fields = List.filled_by(terms.size, i => "term{i}: {terms[i]}").join(" ")
    start = "t0" + whole.spell_options(world).trim_suffix(")")
    expected = printed_values("{start}) \{{fields}}")
    size = 1 + rng.below(scale.key_count / 8)

    var seen = List<List<Text>>(), after = ""
    loop {
      page = printed_values("{start}{after} limit {size}) \{{fields}}")
      expect page == expected[seen.size..].first_items(size)
      seen.extend(page)
      last = page.last() else break
      after = " after ({last.join(", ")})"
      if last.any(value => is_wide(value)) {
        expect output_for("{start}{after})") fails scan.ParseError { .. }
        break
      }
    }
  }
}

// Returns the values of each row's fields, whose names all start with "term".
fn printed_values(request: Str) -> List<List<Text>> {
  lines = output_for(request).cut_text("\n\n").0.lines().filter(line => line.contains("term"))
  lines.map(line => {
    members = line.trim_suffix(",").trim_suffix("}").split_text(`, "term`)
    members.map(member => "{member.cut_text(": ").1 else panic("a member has a value")}")
  })
}

fn is_wide(value: Str) -> Bool {
  value.trim_prefix("-")[0].is_digit() and value.to_int() is none
}

test "going from page to page skips no row, repeats none, and keeps the order" (seed: u64) {
  check_pages(seed, :small, each(Kind.all), reach: Int(seed % 2))
}

test "so does going through a large table" {
  check_pages(each(1, 2, 3), :large, each(Kind.int, :text), reach: each(0, 1))
}

// The planner takes just one route, so this also tries those that it would pass over.
fn check_routes(seed: u64, scale: Scale, key_kind: Kind) {
  var rng = random.new(seed), model = List.filled(2, List<Record>())
  world = random_world(edit rng, scale, key_kind)
  for _ in 0..3 {
    catalog.define("db", world.random_schema(edit rng))  // Indexes come and go between the writes.
    changes.write("db", world.random_changes(edit rng, edit model))
  }

  var database = store.open("db")
  declared = catalog.schema_of(database)
  (source, layout) = (declared.tables[0], world.layouts[0])

  for _ in 0..60 {
    ask = world.random_ask(edit rng, 0)
    selection = requests.parse("t0{ask.spell(world)}", declared).selection
    column: Column? = if rng.below(3) == 0 { none } else { pick(edit rng, Column.all) }
    parent_column = column.map(by => Size(layout.find(by) else panic("a table has every column")))
    parents: List<Cell> = if column is some(by) {
      world.random_parents(edit rng, by)
    } else {
      [none]
    }

    keys = parents.map(parent => column.map(by => world.value(by, parent)) else batches.top_key)
    expected = parents.map(parent => {
      related = model[0].filter(record => column.map(by => record[Int(by)] == parent) else true)
      ask.chosen(View { world, model, number: 0 }, related)
        .map(record => layout.map(each => world.value(each, record[Int(each)])))
    })

    // These are the rows of the earlier pages.
    skipped = parents.sum(parent => {
      related = model[0].filter(record => column.map(by => record[Int(by)] == parent) else true)
      ask.skipped_count(View { world, model, number: 0 }, related)
    })

    choices = routes.all(source, selection, parent_column)
    for estimate in costs.rank(edit database, source, choices, selection, keys) {
      empty = Batch.new(selection, parent_column, keys)
      var paths = Lookups.new(selection, declared)
      batch = reading.read_rows(edit database, source, estimate.route, keys, empty, edit paths)
        else panic("it may read any number of rows")
      if estimate.max_cost is some(most) { expect batch.row_count * estimate.row_cost <= most }

      // A route that can stop early leaves them all out. But if the order goes on past the key, it
      // has to look at the row that has the given key.
      if estimate.route.early_stop is not none {
        from_the_top = Route { ..estimate.route, start: none }
        is_key_last = ask.full_order().last()?.0 is some(:own(:id))
        expect rows_on(edit database, estimate.route, keys)
          <= rows_on(edit database, from_the_top, keys) - skipped + Int(not is_key_last)
      }

      lists = batch.finish()
      expect keys.map(key => lists[key].map(kept => kept.row)) == expected
    }
  }
}

// Returns how many records pass the filter, but aren't after the given values.
fn Ask.skipped_count(self, view: View, records: [Record]) -> Int {
  Ask { ..self, after: none, limit: none }.chosen(view, records).size
    - Ask { ..self, limit: none }.chosen(view, records).size
}

fn rows_on(edit database: Store, route: Route, keys: [Value]) -> Int {
  var count = 0
  for number in 0..route.range_count(keys) {
    KeyRange { low, high } = route.range(keys, number)
    count += database.tree(route.index.name)
      .range(edit database.file, low, high, :ascending)
      .remaining()
  }

  count
}

// Returns a few values of a column, with no null and none twice.
fn World.random_parents(self, edit rng: Rng, column: Column) -> List<Cell> {
  var parents = List<Cell>()
  for _ in 0..6 {
    if @random_cell(edit rng, column) is some(rank) { parents.push_unique(rank) }
  }

  parents
}

test "every route gives each parent the rows that the model does" (seed: u64) {
  check_routes(seed, :small, each(Kind.all))
}

test "so does every route through a large table" {
  check_routes(each(1, 2, 3), :large, each(Kind.int, :text))
}
