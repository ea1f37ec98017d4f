import system { FakeDisk }
import ./catalog

with Fs, Disk, FileInfo, FileControl = FakeDisk.new()

type Small = Int where 0 <= it <= 3
data Change { id: Small, color: Small?, is_deleted: Bool }

fn Change.row(self) -> Row {
  [:int(@id), if @color is some(color) { :int(color) } else { :null }]
}

test "a table and its index agree with a plain map" (batches: List<List<Change>>) {
  catalog.define("db", `table cars { key id: int, color: int?, index (color) }`)
  cars = catalog.schema_of(store.open("db")).tables[0]
  var model = Map<Int, Row>()
  for batch in batches {
    var rows = Map<Value, Row?>()
    for change in batch {
      rows[:int(change.id)] = if change.is_deleted { none } else { change.row() }
      if change.is_deleted {
        _ = model.swap_remove(change.id)
      } else {
        model[change.id] = change.row()
      }
    }

    store.update("db", (edit database) => write(edit database, cars, rows))

    var database = store.open("db")
    index = database.tree("cars(color)")
    expect index.size() == model.size
    for id in 0..=3 {
      expect get(edit database, cars, Value.int(id).key()) == model.get(id)
    }

    for _, row in model {
      entry = index.get(edit database.file, row[1].key() + row[0].key())
      expect entry is some(found) and found.value() == row[0].key()
    }
  }
}
