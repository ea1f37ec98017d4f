# Reviews

## 2027-01-07: an independent review

### What was tried
All of it was through the built program.

- 36,000 random nested requests against a model in another language, on tables of up to 3,000 rows,
  with long texts, keywords for column names, runs of deletes, new indexes and compactions. All agreed.
- 300 writers and many compactions, killed at random beside two readers. Nothing was lost or torn.
- Filters and skewed parents that mislead the planner, on 1.5 million rows. None took over three scans.
- Odd JSON, the limits on ints and depth, a full disk and a full output, pipes, links, a database
  inside another, rows of up to 70 MB, and tables of 1,000 columns.

### Bugs, worst first
All five have since been fixed, and have tests.

1. **A write destroys a database that takes its folder's name.** While `nest write live big` runs, do
   `mv live old; mv backup live`, or point a link `live` at another database. Each database should
   stay whole. The write exits with 0, but its rows are in neither, and the restored database has lost
   its head, and often its file of nodes too.
2. **A write to a copy made of hard links destroys the original's rows.** After `cp -al db copy`, write
   a row to `db` and then one to `copy`. Each should have its own row. Both writes exit with 0, and
   then `db` is damaged for good.
3. **Two keys become one.** Put rows with the keys `"\ud800"` and `"\ud801"`, which are halves of
   surrogate pairs, as JavaScript writes when it cuts an emoji. They should be refused, as other text
   that isn't Unicode is. The write exits with 0 and keeps one row, under U+FFFD. A filter for either
   key finds it.
4. **Large rows make seeks take minutes.** With 200,000 posts, of which 400 have an image of 1 MB,
   `posts(order by day) { id image { post } }` takes 150 s, and 0.5 s without the order. After a row
   of 70 MB, or three of 23 MB, each small row that's added takes 50 ms, so 10,000 take 8 minutes.
5. **A database that has lost its head is said not to exist.** Remove `db/head`. README.md gives exit
   code 3 for damage, and `write` and `compact` use it. `query` and `schema` exit with 2 and say
   "there's no database in that folder", though all its rows are there.

### Put to the owner
The owner has decided that all six stay as they are. README.md warns of the first two.

- **An old head.** If `head` alone is put back from a backup, queries give that older state with no
  warning, and the next write discards what came after. Nothing in the folder says which head is newest.
- **Other files in the folder.** `define` accepts a folder that has other files, and a write removes
  any that's later given a name such as `nodes-2024`. It could insist on a folder of its own.
- **Damage that isn't read.** It goes unnoticed until a query or a compaction reaches it. There's no
  command that only checks, and none that salvages.
- **Filters that never seek.** `not draft` and `id = 1 or id = 2` scan the table even with an index,
  where `draft = false` and `id in (1, 2)` seek. That's 0.3 s on 1.5 million rows.
- **Very wide tables.** Loading slows with the number of columns: 100 MB took 2 s with 100 columns, and
  13 s with 1,000.
- **A byte-order mark** is accepted in changes, but refused in a schema.

## 2027-01-07: a second review, after paths, totals and `after`

### What was tried
All of it was through the built program.

- 525,000 random requests with paths, totals and `after`, against a model in another language. They had
  keywords for names, odd texts, the least and greatest ints, deletes and changing indexes, on tables of
  up to about 1,000 rows. Every result agreed, and so did every number of flat queries.
- Deep pages, skewed parents, long `in` lists and totals of totals, on 750,000 posts and 2 million
  comments. A deep page read few rows wherever an index or the key gave its order.
- Paging by printed texts that hold every code point, 34 wrong or odd requests, each way of nesting to
  500 and past it, paths into rows of 1 MB, and a query beside writes to a copy made of hard links.

No wrong result or lost data was seen.

### Bugs, worst first
1. **A filter on a path to a long text takes gigabytes.** Take 100 authors, each with an `avatar` of
   50 KB, and 750,000 posts of theirs, which is a database of 26 MB. Ask for
   `posts(where author.avatar != null order by comments.count() desc limit 20) { id }`, or just for
   `posts(where author.avatar != null) { id }`. Neither shows an avatar, and there are only 5 MB of
   them. With the filter written as `author(where avatar != null).id != null`, each takes 0.2 s and about
   0.2 GB, and so should these. Both passed 9.5 GB within 5 s, and were stopped there. With avatars of
   5 KB they finish, in 3.8 GB, so at 50 KB they would need about 37 GB.
2. **A filter that repeats a path takes minutes.** With 750,000 posts and 2 million comments (355 MB),
   count the comments on the posts of 100 given authors and days:
   `comments(where (post.author_id = 0 and post.published = "2020-01-01") or (post.author_id = 1 and …) or …).count()`.
   It should take seconds, since it uses just two columns of one single child. The same 100 pairs inside
   `post(where …).id != null` take 1.4 s and under 0.2 GB. It gave the right count after 135 s, in
   10.8 GB. With 20 pairs it took 24 s and 2.2 GB.
3. **A write to a copy made of hard links makes a query on the original report damage.** After
   `cp -al db copy`, write 3 million rows to `db`, and start a query on it that takes a few seconds.
   While that runs, do `nest compact db`, and then write one row to `copy`. The query should give its
   answer, since it reads one snapshot, and NOTES.md makes the copy a database of its own. It exits with
   3 and says "the database is damaged: the node at byte 49743593 of db/nodes-1 is cut short". Both
   databases are sound, and the same query then succeeds.

### Put to the owner
NOTES.md names each of these, and each could hurt a user.

- **A page that ends on a sum beyond an int's range can't be continued.** Its sum is printed, but `after`
  refuses such a value with exit code 1, so the rest of the list is out of reach by pages.
- **A row can come twice if the order has terms after the key.** `order by id, title after (10, "A")`
  gives row 10 again once its title is "Looms", though a new title can't move it in that order.
- **`after` takes null for the key, which no row has.** A caller that didn't fetch the key, and sends
  null, gets no error. `posts(order by id desc after (null))` is `[]`, which looks like the list's end.
- **A nested list's `after` is the same for every parent.** Going on from one author's last post skips
  or repeats the other authors' posts. NOTES.md says that it's shared, but README.md doesn't warn of it.

## 2027-01-07: a third review, of what surrounds the engine

### What was tried
All of it was through the built program. The second review's three bugs weren't tried again.

- 135,000 steps of small writes, runs of deletes, new indexes, compactions and copies, with keys of up
  to 9 KB. After each, a query agreed with a model in another language.
- 1,635 runs of `write`, `define` and `compact`, with an error or a kill at each system call on a file
  in turn. Each left the old state or the new, and could be run again.
- Signals, closed and non-blocking streams, pipes that stall for two minutes, 300 writers at once, links
  in paths, file permissions, repeated names in JSON, and every code point but NUL in an argument.
- A file of 5 GB, 5,000 tables, indexed texts of up to 70 MB, keys chosen to collide in a hash, two
  kinds of deep nesting together, and paths and totals on posts that have bodies.

No lost data was seen.

### Bugs, worst first
1. **A write makes a private database readable by everyone.** With the usual umask of 022, define and
   fill `db` from examples/likes.\*, and do `chmod 600 db/*`. Then do `nest compact db`, or just go on
   writing: the 257th write of one small row compacted it. The rows should stay private, since their
   owner made them so. The command exits with 0 and says nothing. `head` is still 600, so it looks as
   if permissions are kept, but `nodes-2` is 644, and has every row in plain text. It goes the other way
   too: files of 664 lose the group's right to write, and one `compact` under a umask of 077 leaves a
   shared database's rows at 600.
2. **A request that's given as an argument can search for the wrong text, without warning.**
   - Put an author named "José", and ask for `authors(where name = "José")` from a script that's saved
     in Latin-1, so that é is the byte E9. It should be refused, since NOTES.md says that a text has to
     be Unicode, and the same bytes are refused on standard input, in changes and in a schema. It exits
     with 0 and prints `[]`, and a count with `!=` includes José. `<` and `after` take such a text too.
   - Valid text goes wrong as well, for the 128 private-use characters from U+10FE80 to U+10FEFF. Put a
     row whose key `s` is U+10FEE9, and ask for `t(where s = "…")` with that character in UTF-8. It
     should give the row, as it does on standard input. It prints `[]`, and the plan shows four other
     characters. Yet the lone byte E9 does find that row.
3. **Each path that's a field takes as much memory as the child's whole table.** Take 750,000 posts
   with bodies of 2 KB, and 2 million comments, which is a database of 1.9 GB. Ask for
   `comments { id post.title post.published post.likes post.draft post.slug post.lang post.cat post.author_id }`.
   It should cost about what the same eight columns do in `post { … }`, which is 4 s and 2.3 GB, since
   it has the same values from the same single child. It took 29 s and 14.3 GB, and each further path
   adds 1.7 GB. Four paths took 7.4 GB. The second review's bug 2 is like this, but is about filters.

### Put to the owner
- **A query holds the columns that it wasn't asked for.** README.md says that it holds its flat rows, but
  not that they're whole. On the posts above, `posts { id }` prints 13 MB and takes 2 GB.
- **A small page that filters by a total holds the whole table.** README.md says that it can't stop
  early. `posts(where comments.count() > 0 order by published desc limit 20) { id }` took 2 s and
  2.2 GB, even with an index on `published`. So a table that's larger than memory can't be paged this way.
- **A writer that waits its turn advises ending the other.** After 10 s it prints "waiting for the lock
  on db: end the run that has it", and some words about WASI. It then succeeds. Loading the database
  above took 16 s and compacting 5 GB took 15 s, so a user could be led to kill a sound job.
