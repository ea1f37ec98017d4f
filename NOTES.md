# Notes

## Open questions about the spec
- **Should a page be able to end on a sum beyond an int's range?** A number in `after` must be an int, so
  such a row can't be named, and the request exits with 1. Paging goes on only from a row whose sum fits.
- **Do an order's terms that follow the key count in `after`?** They take values, so here they do:
  `order by id, title after (5, "M")` keeps row 5 if its title is now past "M". That only shows if the
  row has changed, or the values are made up.

## Rules that must always hold
1. The number of flat queries depends only on my request's shape: one for each list that's written
   in it, whether fetched or totalled, even if it's repeated or no row needs it. A single child adds none.
2. A limit on children applies to each parent separately. Each gets its own first rows, out of all that
   pass the filter, and nobody else's. That holds when the filter or order uses related rows too.
3. A parent with no children is still there, with an empty list.
4. Asking for a second list, or for a single child, never repeats or drops a row.
5. An index changes how fast my answer comes, and never what it is.
6. A write happens whole or not at all, and once it has succeeded, no crash loses it.
7. A damaged file gives me an error, and never a wrong answer.
8. A total is exactly what I'd get by fetching that list and working it out myself, whatever the
   indexes, and whatever else I ask for beside it.
9. When I go from each page's last row to the next page, and nothing is written meanwhile, no row is
   skipped, repeated or out of order.

## Other rules
- The table's key breaks ties, in the direction of the last term of the order, so "latest 3" prefers
  the higher keys. With no order, rows come by ascending key.
- A filter in a single child's own parentheses makes the child null, and keeps the parent.
- A list's flat query still counts, and is printed, when there's no parent to fetch it for.
- Null equals null, and is neither less nor greater than anything. There's no third truth value, so
  `x != 1` and `not x < 1` both accept a null.
- Nulls come first in ascending order, and texts are ordered by code point.
- `after` goes by the order, and not by a filter's `<` and `>`, so nulls are after every other value of a
  descending term. Like `=`, it takes null for any column, even the key.
- A nested list's `after` is the same for every parent.
- A null relates to nothing: its list is empty and is totalled as such, and its single child is null.
- Relations aren't foreign keys. A row may name a parent that doesn't exist, and deletes don't cascade.
- A single child takes an order and a limit too, but only `limit 0` has an effect, and makes it null.
- If a write changes a key twice, the later change wins. Deleting a key that isn't there succeeds.
- A put may leave out an optional column, which is then null. An unknown column is refused.
- A text has to be Unicode, so half of a surrogate pair, such as a lone `\ud83d`, is refused.
- A new schema can't drop a table, or change its columns or key.
- A column can't be named `not`. A relation can, but in a filter a path or total can't start with it.
- An order can't name a column twice, but it can repeat a path or a total.
- `min` and `max` go by the ascending order, so false is less than true.
- A request can nest 500 deep, counting its table and each relation on the way, whether that's in braces,
  a path or a total. So can a filter, counting the filters that it's inside.
- A limit can be from 0 to 2^56.
- In a plan, `read N rows` counts the route that was chosen. One that was given up has its own count.
  Single children aren't counted, and a total returns one row for each parent's key.
- A write that fails on a disk error may still have happened, whole. Running it again is safe.
- A write that's saved, but can't then reclaim unused space, warns and exits with 0.
- Damage is reported when it's read, so a query that doesn't reach it still succeeds.
- A command stays with the database that it opened, even if another takes the folder's name meanwhile.
- A copy that's made of hard links, as by `cp -al`, is a database of its own, and can be written to.
- DATABASE may be a symbolic link, but its files may not.
- Names such as `nodes-7` in the folder are the database's, and a write removes those it doesn't use.
