// Counts reads with no room in the cache, which is what a table of large rows comes to.
import io
import random
import system { FakeDisk }
import ./catalog
import ./changes
import ./queries
import ./storage/nodes { NodeFile }
import ./tables

with Fs, Disk, FileInfo, FileControl = FakeDisk.new()

const key_count = 1000

// Writes many small rows in `posts` that link to random keys, and a few large ones in `images`.
fn write_gallery(seed: u64) {
  catalog.define(
    "db",
    `table posts { key id: int, link: int, one image: images.id = link, one next: posts.id = link`
      + ` many images: images.id = link }`
      + `table images { key id: int, data: text? }`,
  )

  var rng = random.new(seed), lines = ""
  for id in 0..key_count {
    lines.add("\{\"put\": \"posts\", \"row\": \{\"id\": {id}, \"link\": {rng.below(key_count)}}}\n")
  }

  for _ in 0..1 + rng.below(20) {
    row = "\"id\": {rng.below(key_count)}, \"data\": \"{"x".repeat(rng.below(10_000))}\""
    lines.add("\{\"put\": \"images\", \"row\": \{{row}}}\n")
  }

  changes.write("db", lines)
}

fn open_without_cache() -> Store {
  var database = store.open("db")
  database.file = NodeFile.new(io.open_to_write("db/nodes-1"), database.file.end, max_cached: 0)
  database
}

// Returns how many times `work` reads the file of nodes. What it writes isn't committed.
fn reads_by<E>(work: fn(edit Store, Schema) fails E) -> Int {
  var database = open_without_cache()
  before = Disk.read_at.calls.size
  work(edit database, catalog.schema_of(database))
  Disk.read_at.calls.size - before
}

fn reads_for(request: Str) -> Int {
  reads_by((edit database, declared) => {
    _ = run(edit database, declared, plans.flatten(requests.parse(request, declared), "top"))
  })
}

test "however many keys are sought, in whatever order, it costs no more than a few scans" (
  seed: u64,
) {
  write_gallery(seed)
  (posts, images) = (reads_for("posts"), reads_for("images"))
  order = each("id", "id desc", "link")
  expect reads_for("posts(order by {order}) \{ image }") <= posts + images
  expect reads_for("posts(order by {order}) \{ next \{ next \{ image } } }") <= 3 * posts + images
  expect reads_for("posts(order by {order}) \{ images }") <= posts + 3 * images

  // A path's keys are sought as they come, until that has cost as much as a scan.
  expect reads_for("posts(where image.data != null order by {order})") <= posts + 3 * images
  expect reads_for("posts(order by images.count(), {order})") <= posts + 3 * images

  // A write looks up each row that it may replace, and then merges the new ones in.
  written = reads_by((edit database, declared) => {
    var rows = Map<Value, Row?>()
    for id in reverse 0..key_count { rows[:int(id)] = [:int(id), :null] }
    tables.write(edit database, declared.tables[1], rows)
  })

  expect written <= 2 * images
}

fn output_from(take database: Store, request: Str) -> List<u8> {
  var output = List<u8>()
  queries.answer(database, request, shows_plans: false, piece => output.extend(piece))
  output
}

test "a path that gives up seeking for a scan finds the same values" {
  write_gallery(each(1, 2, 3))
  request = each(
    `posts(where image.data != null) { id }`,
    `posts(order by next(where link > 300).next.link limit 50) { id }`,
    `posts.sum(next(where image.id = null).link)`,
  )

  expect output_from(open_without_cache(), request) == output_from(store.open("db"), request)
}
