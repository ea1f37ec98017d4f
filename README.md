# nest

`nest` keeps tables in a folder, and fetches nested records from them without a query per parent.
It turns a request into one flat query for each list in it, joins single children into their
parent's query, and stitches the rows back into JSON.

Build it with `stet build -o nest`. Then:

    ./nest define data examples/blog.schema
    ./nest write data examples/blog.jsonl
    ./nest query data --plans 'authors(order by name) {
      name
      latest: posts(where not draft order by published desc limit 2) {
        title
        comments { body, author { name } }
      }
    }'

That prints [the result](examples/latest.json), and then [its three flat plans](examples/latest.plans).
Each plan shows the seek or scan that was chosen, those that were rejected, and the rows that it read.

| Command | What it does |
|-|-|
| `define DATABASE SCHEMA` | Creates a database. Run it again to add tables, or to change indexes and relations. |
| `schema DATABASE` | Prints the schema. |
| `write DATABASE CHANGES` | Puts and deletes rows, in one transaction. |
| `query DATABASE REQUEST [--plans]` | Prints the result, and with `--plans` the flat plans. |
| `compact DATABASE` | Reclaims unused space now. Writes also do, once over half the file is unused. |

SCHEMA and CHANGES are files, and REQUEST is the text itself. Each may be `-` for standard input. The
exit code is 1 for a mistake in one of them, 2 for a wrong command line or a file that can't be used,
and 3 for a damaged database.

## Schemas

    table posts {
      key id: int                             # Each table has one key.
      author_id: int?                         # The types are int, text and bool. ? allows null.
      published: text
      index (author_id, published)
      one author: authors.id = author_id      # a single child, which is found by its key
      many comments: comments.post_id = id    # a list
    }

## Changes
Each line is one change. A put replaces the whole row that has its key.

    {"put": "authors", "row": {"id": 4, "name": "Barbara"}}
    {"delete": "posts", "key": 14}

## Requests

    NAME(where FILTER order by COLUMN desc, COLUMN limit N) { FIELD FIELD ... }

The top level names a table. A field is a column, or a relation in this same form, and `label: field`
renames it. Everything after NAME is optional, and with no braces you get every column. A filter has
`=`, `!=`, `<`, `<=`, `>`, `>=`, `in (1, 2)`, `not`, `and`, `or` and parentheses. A bool column can
stand alone. Values are written as in JSON.

## How it works
- **Planning.** src/plans.stet flattens the request. For each flat query, src/routes.stet lists the
  seeks and scans that could serve it, and src/costs.stet picks one by counting the entries in their
  ranges. An index on the parent's key and then the order lets each parent's seek stop at the limit.
- **Storage.** src/storage has copy-on-write B+ trees with checksums. A transaction appends nodes,
  syncs them, and then replaces a small head file. Writers take turns, and a query reads one snapshot
  without waiting.
- **Size.** A write holds its changes in memory, and a query its flat rows. Loading 3 million rows
  (350 MB of JSON) took 4 s and 1.3 GB. On those, 10 authors with 3 posts each and their comments took
  3 ms, and the request above took 2 s for all 50,000 authors.

## What's proved
- A request that succeeds runs exactly one flat query for each list in it, whatever the data.
- A flat query returns a list for every parent key that it's given, and none is over the limit.
- Of the rows that a batch is handed and its filter accepts, each parent gets just its own, and keeps
  those with the lowest sort keys, in order, up to the whole limit. That a flat query hands its batch
  the right rows, and returns what the batch kept, is only tested.
- Joining single children never drops, repeats or reorders a row.
- A commit replaces the head only after syncing the file of nodes, and a write succeeds only after that.

## What's only tested
- That the whole result is right. This covers parsing, what filters and sort keys mean, collecting the
  parents' keys, finding single children, and stitching, including of sibling lists. Random schemas,
  rows and requests are compared with a model that searches once for each parent.
- That every seek and scan finds all the rows that it should, and that the cheaper one is chosen.
- That the trees and indexes hold what was written.
- That a kill, a power cut or a failing disk leaves the old state or the new, and that commands can
  run at the same time.

The checksums of the head and of each node are checked at run time, as they're read.
