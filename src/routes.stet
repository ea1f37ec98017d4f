// The ways in which a flat query could read its table, each as ranges of keys in one tree.
//
// A route may read rows that the query doesn't want, since the batch tests each one. It must not
// miss a row, or read one twice.
import ./filters { Filter }
import ./positions { Mark, Position }
import ./requests { OrderTerm, Selection }
import ./schema { Index, Table }
import ./storage/trees { Direction }
import ./values { Value, key_after }

// What a route knows of one of its tree's leading columns.
pub type Pin =
  | parent_key           // It seeks once for each parent.
  | one_of(List<Value>)  // It seeks once for each of these.
  | equal(Value)

// A range can be abandoned once `limit` of its rows have matched, because it's read in the
// request's order, and all its rows have the same parent.
pub data EarlyStop { limit: Size, direction: Direction }

// Where each range starts, for a list that starts after a position. The steps follow the position's
// marks for as long as the tree is in their order.
pub data Start {
  position: Position,
  steps: List<Step> = [],
  direction: Direction? = none,  // of the marks that are stored
  keeps_ties: Bool = false,  // A row that's level on every step may still be after the position.
}

pub type Step =
  | pinned(pin: Size, mark: Mark)  // All of a range's rows have the pin's value for this mark.
  | stored(Value)                  // for the tree's next column

pub data Route {
  index: Index,
  is_table: Bool,             // The tree has the rows themselves, and not just their keys.
  pins: List<Pin> = [],       // All but at most one are `equal`, so seeks don't multiply.
  bounds: List<Filter> = [],  // comparisons on the column after the pins
  start: Start? = none,
  early_stop: EarlyStop? = none,
}

// Returns every useful route. The first always reads the table itself, as one range.
pub fn all(source: Table, selection: Selection, parent_column: Size?) -> List<Route> {
  conditions = selection.filter.conditions()
  by_key = Index { name: source.name, columns: [source.key] }

  var routes = List<Route>()
  for number, index in [by_key] + source.indexes {
    whole = Route { index, is_table: number == 0 }
    for candidate in [
      whole,
      narrowed(whole, conditions, none),
      narrowed(whole, conditions, parent_column),
    ] {
      route = Route {
        ..candidate,
        start: start_of(candidate, conditions),
        early_stop: early_stop(candidate, selection, conditions, parent_column),
      }

      if route.is_table or route.is_seek() or route.early_stop is not none {
        routes.push_unique(route)
      }
    }
  }

  routes
}

pub fn Route.is_seek(self) -> Bool {
  not @pins.is_empty() or not @bounds.is_empty() or @start is not none
}

pub fn Route.is_by_parent(self) -> Bool { @pins.has(:parent_key) }

// Returns how many of the filter's conditions hold for every row on the route.
pub fn Route.condition_count(self) -> Int {
  @pins.count(pin => pin is not :parent_key) + @bounds.size + Int(@start?.keeps_ties == false)
}

// Pins as many leading columns as it can, and bounds the next.
fn narrowed(take route: Route, conditions: [Filter], parent_column: Size?) -> Route {
  for column in route.index.columns {
    seeks_once = route.pins.all(pin => pin is :equal(_))
    if seeks_once and column == parent_column {
      route.pins.push(:parent_key)
    } else if fixed_value(conditions, column) is some(value) {
      route.pins.push(:equal(value))
    } else if seeks_once and listed_values(conditions, column) is some(choices) {
      route.pins.push(:one_of(choices))
    } else {
      route.bounds = conditions.filter(condition => is_bound_on(condition, column))
      break
    }
  }

  route
}

fn fixed_value(conditions: [Filter], column: Size) -> Value? {
  for condition in conditions {
    if condition is :compare(tested, :equal, value) and tested == column { return value }
  }

  none
}

fn listed_values(conditions: [Filter], column: Size) -> List<Value>? {
  for condition in conditions {
    if condition is :one_of(tested, choices) and tested == column {
      return choices.keys().sorted_by(value => value.key())
    }
  }

  none
}

fn is_bound_on(condition: Filter, column: Size) -> Bool {
  condition is :compare(tested, :less | :at_most | :greater | :at_least, _) and tested == column
}

// Returns none unless there's a position, and the route can skip some rows that aren't after it.
fn start_of(route: Route, conditions: [Filter]) -> Start? {
  some(:after(position)) = conditions.first_where(each => each is :after(_)) else return none
  columns = route.index.columns
  var start = Start { position }, next = route.pins.size
  for mark in position.marks {
    OrderTerm { column, direction } = mark.term
    if columns[..route.pins.size].find(column) is some(pin) {
      start.steps.push(:pinned(pin, mark))
    } else if fixed_value(conditions, column) is some(value) {
      if value == mark.value { continue }
      start.keeps_ties = mark.is_before(value)
      break
    } else if values_before(column, columns[next..], conditions) is some(fixed)
        and direction == (start.direction else direction) {
      start.steps.append((fixed + [mark.value]).map(value => Step.stored(value)))
      start.direction = direction
      next += fixed.size + 1
    } else {
      start.keeps_ties = true
      break
    }
  }

  if start.steps.is_empty() and start.keeps_ties { none } else { start }
}

// Returns the values of the columns that come before `column`, if the filter fixes them all.
fn values_before(column: Size, columns: [Size], conditions: [Filter]) -> List<Value>? {
  var fixed = List<Value>()
  for earlier in columns[..try columns.find(column)] {
    fixed.push(try fixed_value(conditions, earlier))
  }

  fixed
}

fn early_stop(
  route: Route,
  selection: Selection,
  conditions: [Filter],
  parent_column: Size?,
) -> EarlyStop? {
  limit = try selection.limit
  if parent_column is not none and not route.is_by_parent() { return none }

  // A column that's the same in all of a range's matching rows has no say in their order.
  constant = route.index.columns[..route.pins.size]
    + selection.order
      .map(term => term.column)
      .filter(column => fixed_value(conditions, column) is not none)
  terms = selection.order.filter(term => not constant.has(term.column))
  direction = terms.first()?.direction else :ascending
  stored = route.index.columns
    .filter(column => not constant.has(column) and fixed_value(conditions, column) is none)
    .map(column => OrderTerm { column, direction })

  if stored.first_items(terms.size) == terms { EarlyStop { limit, direction } } else { none }
}

// The keys that are at least `low` and less than `high`.
pub data KeyRange { low: List<u8>, high: List<u8> }

pub fn Route.range_count(self, parent_keys: [Value]) -> Size {
  if parent_keys.is_empty() { return 0 }
  for pin in @pins {
    if pin is :one_of(choices) { return choices.size }
  }

  if @is_by_parent() { parent_keys.size } else { 1 }
}

// Returns what the pin is in the range of that number.
fn Pin.value(self, parent_keys: [Value], number: Size) -> read Value {
  match self {
    :parent_key => parent_keys[number]
    :one_of(choices) => choices[number]
    :equal(value) => value
  }
}

pub fn Route.range(self, parent_keys: [Value], number: Size) -> KeyRange {
  var prefix = List<u8>()
  for pin in @pins { pin.value(parent_keys, number).add_key(edit prefix) }

  var range = KeyRange { low: prefix, high: key_after(prefix) }

  // No null is in bounds.
  if not @bounds.is_empty() { range.low = key_after(prefix + Value.null.key()) }
  for bound in @bounds {
    :compare(_, operator, value) = bound else panic("a bound is a comparison")
    at_value = prefix + value.key()
    edge = if operator is :greater | :at_most { key_after(at_value) } else { at_value }
    if operator is :greater | :at_least {
      if edge > range.low { range.low = edge }
    } else if edge < range.high {
      range.high = edge
    }
  }

  if @start is some(start) {
    start.narrow(edit range, prefix, @pins.map(pin => pin.value(parent_keys, number)))
  }

  range
}

// `pinned` has the value of each of the range's pins, and `key` starts as their bytes.
fn Start.narrow(self, edit range: KeyRange, take key: List<u8>, pinned: [Value]) {
  var keeps_ties = @keeps_ties
  for step in @steps {
    match step {
      :stored(value) => value.add_key(edit key)
      :pinned(pin, mark) => if pinned[pin] != mark.value {
        keeps_ties = mark.is_before(pinned[pin])
        break
      }
    }
  }

  // The rows that are level with the position so far are those whose keys start with `key`.
  if @direction == :descending {
    edge = if keeps_ties { key_after(key) } else { key }
    if edge < range.high { range.high = edge }
  } else {
    edge = if keeps_ties { key } else { key_after(key) }
    if edge > range.low { range.low = edge }
  }
}
