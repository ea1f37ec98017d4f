// Gives rows their paths one row at a time, so that a query can stop as soon as it has enough.
//
// A path that ends in a total, or filters by one, needs a flat query, and is left null here.
import ./filters { Filter }
import ./related { Related }
import ./requests { Selection }
import ./schema { Schema, Table }
import ./storage/store { Store }
import ./tables
import ./values { Row, Value }

pub type Lookups {
  screen: Filter,        // A row that fails this needs no paths.
  paths: List<Lookup?>,  // one for each of the selection's paths and totals
}

type Lookup {
  path: Frozen<Related>,
  source: Table,
  column: Size,
  inner: Lookups,                    // for the child's own paths
  known: Map<Value, Value> = Map(),  // by the child's key
  knows_all: Bool = false,
  bytes_read: Int = 0,
}

pub fn Lookups.new(selection: Selection, declared: Schema) -> Lookups {
  paths = selection.related.map(path => lookup_for(path, declared))
  if paths.is_empty() { return Lookups { screen: :all_of([]), paths } }

  own_columns = declared.tables[selection.table].columns.map(_ => true)
  Lookups { screen: selection.filter.screen(own_columns), paths }
}

fn lookup_for(path: Frozen<Related>, declared: Schema) -> Lookup? {
  :column(column) = path.ending else return none
  if path.value.needs_query() { return none }

  source = declared.tables[path.selection.table]
  Lookup { path, source, column, inner: Lookups.new(path.selection, declared) }
}

// Returns the conditions that can be tested on a row that has been widened.
pub fn conditions_without_totals(selection: Selection, declared: Schema) -> Filter {
  own_columns = declared.tables[selection.table].columns.map(_ => true)
  selection.filter.screen(own_columns + selection.related.map(each => not each.value.needs_query()))
}

pub fn Lookups.is_empty(self) -> Bool { @paths.is_empty() }

// Adds a column for each path and total. They're all null if the row's own columns rule it out.
pub fn Lookups.widen(edit self, edit database: Store, edit row: Row, has_parent: Bool = true) {
  is_wanted = has_parent and @screen.accepts(row)
  for edit path in @paths {
    value: Value = if is_wanted and edit path is some(lookup) {
      lookup.value_for(edit database, row[lookup.path.relation.parent_column])
    } else {
      :null
    }

    row.push(value)
  }
}

fn Lookup.value_for(edit self, edit database: Store, key: Value) -> Value {
  if @known.get(key) is some(value) { return value }
  if @knows_all or key is :null { return :null }

  before = database.file.bytes_read
  child = tables.get(edit database, @source, key.key())
  @bytes_read += database.file.bytes_read - before
  value: Value = if take child is some(row) { @value_in(edit database, row) } else { :null }
  @known[key] = value

  // Keys come in any order, so a table that's too large for the cache could be read many times
  // over.
  if @bytes_read > database.tree(@source.name).bytes() { @scan(edit database) }
  value
}

fn Lookup.scan(edit self, edit database: Store) {
  var cursor = database.tree(@source.name).all()
  while cursor.next(edit database.file) is some(entry) {
    child = tables.decode_row(entry.value())
    key = child[@source.key]
    value = @value_in(edit database, child)
    @known[key] = value
  }

  @knows_all = true
}

fn Lookup.value_in(edit self, edit database: Store, take child: Row) -> Value {
  @inner.widen(edit database, edit child)
  if @path.selection.takes_child(child) { child.swap_remove(@column) } else { :null }
}
