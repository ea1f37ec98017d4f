// The input of `nest write`, which has a JSON object on each line:
//
//     {"put": "authors", "row": {"id": 1, "name": "Ada"}}
//     {"delete": "authors", "key": 1}
import json
import ./catalog
import ./schema { Column, Schema, Table }
import ./storage/store
import ./tables
import ./values { Row, Value }

pub data BadChange { line_number: Int, problem: Text }

// Makes all the changes in one transaction. If a key is changed twice, the later change wins.
pub fn write(folder: Path, input: [u8]) {
  store.update(folder, (edit database) => {
    declared = catalog.schema_of(database)
    for number, rows in take parse(input, declared) {
      tables.write(edit database, declared.tables[number], rows)
    }
  })
}

// Returns, for each table, the row that each changed key ends up with.
fn parse(input: [u8], declared: Schema) -> List<Map<Value, Row?>> {
  var changes = declared.tables.map(_ => Map<Value, Row?>()), line_number = 0
  for line in input.split('\n') {
    line_number += 1
    if line.trim().is_empty() { continue }

    // It would be read as U+FFFD, so different keys would become one.
    if json.has_lone_surrogate(line) {
      fail BadChange {
        line_number,
        problem: "has half of a surrogate pair, which isn't a character",
      }
    }

    add_change(edit changes, json.parse(line).root(), declared) catch e {
      fail BadChange {
        line_number,
        problem: if e.path.is_empty() { "{e.reason}" } else { "{e.path}: {e.reason}" },
      }
    }
  }

  changes
}

fn add_change(edit changes: [Map<Value, Row?>], change: json.Node, declared: Schema) {
  if change.get("put") is some(name) {
    change.deny_unknown_names(["put", "row"])
    number = table_named(name, declared)
    target = declared.tables[number]
    row = read_row(change.at("row"), target)
    key = row[target.key]
    changes[number][key] = row
  } else if change.get("delete") is some(name) {
    change.deny_unknown_names(["delete", "key"])
    number = table_named(name, declared)
    target = declared.tables[number]
    changes[number][read_value(change.at("key"), target.columns[target.key])] = none
  } else {
    fail change.error(`must be an object with "put" or "delete"`)
  }
}

fn table_named(name: json.Node, declared: Schema) -> Int {
  declared.find_table(name.text()) else fail name.error("isn't a table")
}

fn read_row(object: json.Node, target: Table) -> Row {
  for member in object.entries() {
    if target.find_column(member.name) is none { fail member.value.error("isn't a column") }
  }

  target.columns.map(column => read_value(object.at(column.name), column))
}

fn read_value(node: json.Node, column: Column) -> Value {
  claim if succeeds { column.accepts(result) }

  if column.is_optional and node.value() is :missing | :null { return :null }
  match column.kind {
    :int => :int(node.int())
    :text => :text(node.text())
    :bool => :bool(node.bool())
  }
}
