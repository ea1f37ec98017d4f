# Reviews

## 2027-01-07: an independent review

### What was tried
All of it was through the built program.

- 36,000 random nested requests against a model in another language, on tables of up to 3,000 rows,
  with long texts, keywords for column names, runs of deletes, new indexes and compactions. All agreed.
- 300 writers and many compactions, killed at random beside two readers. Nothing was lost or torn.
- Filters and skewed parents that mislead the planner, on 1.5 million rows. None took over three scans.
- Odd JSON, the limits on ints and depth, a full disk and a full output, pipes, links, a database
  inside another, rows of up to 70 MB, and tables of 1,000 columns.

### Bugs, worst first
All five have since been fixed, and have tests.

1. **A write destroys a database that takes its folder's name.** While `nest write live big` runs, do
   `mv live old; mv backup live`, or point a link `live` at another database. Each database should
   stay whole. The write exits with 0, but its rows are in neither, and the restored database has lost
   its head, and often its file of nodes too.
2. **A write to a copy made of hard links destroys the original's rows.** After `cp -al db copy`, write
   a row to `db` and then one to `copy`. Each should have its own row. Both writes exit with 0, and
   then `db` is damaged for good.
3. **Two keys become one.** Put rows with the keys `"\ud800"` and `"\ud801"`, which are halves of
   surrogate pairs, as JavaScript writes when it cuts an emoji. They should be refused, as other text
   that isn't Unicode is. The write exits with 0 and keeps one row, under U+FFFD. A filter for either
   key finds it.
4. **Large rows make seeks take minutes.** With 200,000 posts, of which 400 have an image of 1 MB,
   `posts(order by day) { id image { post } }` takes 150 s, and 0.5 s without the order. After a row
   of 70 MB, or three of 23 MB, each small row that's added takes 50 ms, so 10,000 take 8 minutes.
5. **A database that has lost its head is said not to exist.** Remove `db/head`. README.md gives exit
   code 3 for damage, and `write` and `compact` use it. `query` and `schema` exit with 2 and say
   "there's no database in that folder", though all its rows are there.

### Put to the owner
The owner has decided that all six stay as they are. README.md warns of the first two.

- **An old head.** If `head` alone is put back from a backup, queries give that older state with no
  warning, and the next write discards what came after. Nothing in the folder says which head is newest.
- **Other files in the folder.** `define` accepts a folder that has other files, and a write removes
  any that's later given a name such as `nodes-2024`. It could insist on a folder of its own.
- **Damage that isn't read.** It goes unnoticed until a query or a compaction reaches it. There's no
  command that only checks, and none that salvages.
- **Filters that never seek.** `not draft` and `id = 1 or id = 2` scan the table even with an index,
  where `draft = false` and `id in (1, 2)` seek. That's 0.3 s on 1.5 million rows.
- **Very wide tables.** Loading slows with the number of columns: 100 MB took 2 s with 100 columns, and
  13 s with 1,000.
- **A byte-order mark** is accepted in changes, but refused in a schema.
