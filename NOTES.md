# Notes

## Open questions about the spec
SPEC.md is a brief, so these were decided here.

- **Ties.** It doesn't say which rows a limit keeps when several tie. The table's key breaks ties, in
  the direction of the last term of the order, so "latest 3" prefers the higher keys. With no order,
  rows come by ascending key.
- **A filter on a single child.** It could drop the parent, as an inner join does. Here it makes the
  child null and keeps the parent, just as a filter on a list keeps the parent.
- **No parents.** A list's flat query still counts, and is printed, when there's no parent to fetch
  it for. Otherwise the number of queries would depend on the data.
- **Printing plans.** The plans are printed after the result only with `--plans`, so that the output
  is otherwise plain JSON.

## Rules that must always hold
1. The number of flat queries depends only on my request's shape: one for each list in it.
2. A limit on children applies to each parent separately. Each gets its own first rows, and nobody
   else's.
3. A parent with no children is still there, with an empty list.
4. Asking for a second list, or for a single child, never repeats or drops a row.
5. An index changes how fast my answer comes, and never what it is.
6. A write happens whole or not at all, and once it has succeeded, no crash loses it.
7. A damaged file gives me an error, and never a wrong answer.
