# nest

`nest` keeps tables in a folder, and fetches nested records from them without a query per parent.
It turns a request into one flat query for each list in it, joins single children into their
parent's query, and stitches the rows back into JSON.

Build it with `stet build -o nest`. Then:

    ./nest define data examples/blog.schema
    ./nest write data examples/blog.jsonl
    ./nest query data --plans 'authors(order by name) {
      name
      latest: posts(where not draft order by published desc limit 2) {
        title
        comments { body, author { name } }
      }
    }'

That prints [the result](examples/latest.json), and then [its three flat plans](examples/latest.plans).
Each plan shows the seek or scan that was chosen and the rows that it read, along with those that were
rejected or given up.

| Command | What it does |
|-|-|
| `define DATABASE SCHEMA` | Creates a database. Run it again to add tables, or to change indexes and relations. |
| `schema DATABASE` | Prints the schema. |
| `write DATABASE CHANGES` | Puts and deletes rows, in one transaction. |
| `query DATABASE REQUEST [--plans]` | Prints the result, and with `--plans` the flat plans. |
| `compact DATABASE` | Reclaims unused space now. Writes also do, once over half the file is unused. |

SCHEMA and CHANGES are files, and REQUEST is the text itself. Each may be `-` for standard input. The
exit code is 1 for a mistake in one of them, 2 for a wrong command line or a file that can't be used,
and 3 for a damaged database.

Give each database a folder of its own, since a write removes files there that are named like its own.
To restore one from a backup, put back the whole folder, and never its `head` file alone. An old head
brings back its old rows without warning, and the next write discards all that came after.

## Schemas

    table posts {
      key id: int                             # Each table has one key.
      author_id: int?                         # The types are int, text and bool. ? allows null.
      published: text
      index (author_id, published)
      one author: authors.id = author_id      # a single child, which is found by its key
      many comments: comments.post_id = id    # a list
    }

## Changes
Each line is one change. A put replaces the whole row that has its key.

    {"put": "authors", "row": {"id": 4, "name": "Barbara"}}
    {"delete": "posts", "key": 14}

## Requests

    NAME(where FILTER order by COLUMN desc, COLUMN after (VALUE, ...) limit N) { FIELD FIELD ... }

The top level names a table. A field is a column, or a relation in this same form, and `label: field`
renames it. Everything after NAME is optional, and with no braces you get every column. A filter has
`=`, `!=`, `<`, `<=`, `>`, `>=`, `in (1, 2)`, `not`, `and`, `or` and parentheses. A bool column can
stand alone. Values are written as in JSON.

### Pages
To get the next page, repeat the request, and give `after` the values of the last row that you saw.

    posts(where not draft order by published desc limit 2) { id title published }

That ends with `{"id": 11, "title": "Engines", "published": "2026-03-09"}`, so the next page is:

    posts(where not draft order by published desc after ("2026-03-09", 11) limit 2) { id title published }

- `after` takes a value for each term of the order, and then the key, unless the order names it. With no
  order, it takes only the key. So ask for those as fields.
- The list keeps the rows that its order puts strictly after a row with those values, and then takes its
  limit. That row needn't exist or pass the filter.
- Values are written as for `=`, so one may be null, but a sum that's beyond an int's range is refused.
- Any list takes it, at any depth, whether fetched or totalled. A single child doesn't.

### Paths and totals
Wherever a request takes a column, as a field, in a filter or in an order, it takes these too.

| Write | To get |
|-|-|
| `author.country`, `post.author.name`, `author.posts.count()` | a value from a single child, or null if that child would be null |
| `comments.count()` | the number of rows in a list |
| `posts.sum(likes)` | the sum of its ints, which skips nulls, is 0 with none, and is exact even beyond an int's range |
| `posts.min(title)`, `posts.max(published)` | its least or greatest value, which skips nulls, and is null with none |

An argument may be a path or a total of the child, as in `posts.sum(comments.count())`. Each relation
takes its usual parentheses, so `posts(order by published desc limit 3).sum(likes)` covers an author's
three latest. Neither takes braces.

    posts(where author.country = "UK" order by comments.count() desc limit 20) { title author.name }

- A filter on a path or a total keeps or drops the row itself, before the limit applies. One in a single
  child's own parentheses only makes that child null.
- A field with no label takes its last name, such as `name` or `sum`. Filters and orders can't use labels.
- A whole request may be a total, such as `posts(where draft).count()`, which prints just that value.
- Each list that's written takes one flat query, so a total that's both sorted by and shown takes two.
  [This request](examples/popular.request) has [four](examples/popular.plans).

## How it works
- **Planning.** src/plans.stet flattens the request. For each flat query, src/routes.stet lists the
  seeks and scans that could serve it, and src/costs.stet picks one by counting the entries in their
  ranges. An index on the parent's key and then the order lets each parent's seek stop at the limit.
  How rare a filter is can only be guessed, so the first choice may be wrong. If it overruns its
  estimate by what the safest route can cost, it's given up, and the query starts again on that one.
- **Pages.** `after` is one more condition that each row is tested by. On a tree that's in the list's
  order, it also moves the start of each range, so the earlier pages aren't read, however many rows tie.
  With 750,000 posts, a page of 20 that's 700,000 rows down read 22 rows, as the first did. If no index
  or key gives the order, a later page can take a scan, as the first does.
- **Paths and totals.** A path in a filter or an order is looked up as rows are read, once for each key,
  so the query can still stop at its limit. If those seeks come to cost a scan of the child's table, it's
  scanned. A total in a filter or an order can't stop early: src/selecting.stet gathers all the rows that
  pass the other conditions, runs the total's query once for them, and then applies the limit. A total
  that's a field is only worked out for the rows that are shown.
- **Storage.** src/storage has copy-on-write B+ trees with checksums. A transaction appends nodes,
  syncs them, and then replaces a small head file. Writers take turns, and a query reads one snapshot
  without waiting.
- **Size.** A write holds its changes in memory, and a query its flat rows. Loading 3 million rows
  (350 MB of JSON) took 4 s and 1.3 GB. On those, 10 authors with 3 posts each and their comments took
  3 ms, and the request above took 2 s for all 50,000 authors. On 2 million comments, a filter that
  none passes, with an index's order and a limit, took 0.7 s, where a scan alone takes 0.3 s.
  With 750,000 posts, the latest 20 took 10 ms, with their counts or by UK authors. The 20 most commented
  took 2 s and 0.5 GB, with or without indexes. A total with no limit keeps none of its rows, unless its
  own filter, order or argument uses another total.

## What's proved
### Queries
These are about commands that succeed, and start from the parsed schema and request. All but the first
take the rows that a flat query found as given.

- **The number of queries.** A request runs exactly one flat query for each list that's written in it,
  whether fetched or totalled, and whatever the data. That query may seek many keys, or give up on one
  route and take another.
- **The lists.** At every depth, a list has the parent's own children that pass the filter and come
  after any `after`, in the order asked for, up to the limit. So a limit applies to each parent, a
  childless parent has `[]`, and no sibling list or single child repeats or drops a row.
- **The totals.** A total is the exact count, sum, least or greatest of the list that you'd get by
  fetching it, however large the sum. One kind is only tested: a total with a limit whose argument is a
  path or a total, such as `posts(limit 3).sum(comments.count())`.
- **The pages.** If `after` has the last row's values, and the rows haven't changed, the pages so far and
  the next one are together what a single request would give. So no row is skipped, repeated or out of
  order. This relies on two things that are only tested: that the key breaks every tie, and that `after`
  reads each printed value back, for the right term of the order.
- **The JSON.** It has exactly those lists and totals, with one object for each row, and each field once.
- **No double counting.** Each row that a query fetches is considered once, and none is kept from a route
  that it gave up. No parent's key is sought twice, but for a total inside a filter, an order, a path or
  another total, that's only tested.
- **Waiting for totals.** A query that filters or sorts by a total first narrows its rows down by its
  other conditions. No row that's left is lost, repeated or changed while it waits for the totals. That
  it narrows by the right conditions is only tested.

The claims are in src/queries.stet, src/results.stet, src/positions.stet and the code that those use.
They leave these gaps, which only tests cover:

- **Finding the rows.** A flat query that missed a row, fetched one twice, stopped too early or started a
  page too late would still meet the rules above.
- **Related values.** It isn't proved which row a single child is, or that a filter, an order or a total's
  argument is given the right value for a path or a total.
- **Printing.** It isn't proved that the JSON reaches standard output.

### Storage
The data is in a file of nodes, and a small head file says which nodes are current. A commit replaces
the head. Only the order and the places of some steps are proved, and not what a crash leaves.

- A commit replaces the head only after syncing the nodes, and a transaction succeeds only after a commit.
- A transaction writes its nodes only on new pages, past the end that the head records.
- A command removes no file before it has committed. It clears away old files of nodes only once the
  committed head names the file that it's using.

It's only tested that a commit has all of a write's changes and records the right end, that the bytes
and files that are cleared away are the unused ones, and that a failure gives its exit code.

## What's only tested
- That the whole result is right for what was written, whatever the indexes. This covers parsing,
  breaking ties by the key, finding single children, printing, and that every seek and scan finds all
  the rows that it should. Random schemas, rows and requests are compared with a model that searches
  once for each parent. The keys are of each type and in any column, the ints include the least and
  the greatest, and the tables have up to hundreds of rows. A script tries a few requests on 610,000.
- The same for paths and totals, in every place, against a model that fetches each list and works the
  total out. A script checks how many rows they read with 750,000 posts and 2 million comments.
- The same for `after`, and that going from page to page by the printed values gives the whole list.
  Every route that can stop early is checked to leave out the earlier pages, and a script counts the
  rows that are read 700,000 rows down.
- That the planner seeks for a few rows and scans for many, and that it gives up on a wrong guess, as
  when few rows pass a filter or one parent has most of the children. These are chosen examples, and
  the route that it takes isn't always the cheapest.
- That the trees and indexes hold what was written.
- That a kill, a power cut or a failing disk leaves the old state or the new, even if the power fails
  in the command after one that was killed, and that commands can run at the same time.
- That a flipped bit, a stretch of zeros, or a short or lost file gives an error or the right answer.
- That no command harms another database, whether that takes its folder's name while it runs, or
  shares its files by hard links.
- That a join or a write reads no more than a few scans would, however large the rows are.

## What's checked at run time
The checksums of the head and of each node are checked as they're read.
