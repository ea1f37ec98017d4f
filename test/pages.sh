#!/bin/sh
# Runs the built program, $PROGRAM, on pages that are 700,000 rows down a list of 750,000 posts.
set -eu

expect() {
  [ "$1" = "$2" ] || { echo "expected '$2', but got '$1'"; exit 1; }
}

# Prints the first and last ids in the result, and then the rows that each query read.
page() {
  timeout 120 "$PROGRAM" query db --plans "$1" > out
  ids=$(sed -n 's/.*{"id": \([0-9]*\)}.*/\1/p' out | sed -n '1p;$p')
  echo $ids $(awk '$1 == "read" { print $2 } $1 == "gave" { print "gave up" }' out)
}

"$PROGRAM" define db - <<'END'
table authors { key id: int, country: text, many posts: posts.author_id = id }
table posts {
  key id: int, author_id: int, day: int, draft: bool, topic: text?
  index (day), index (author_id, day), index (topic)
  one author: authors.id = author_id
}
END

# There are ten posts a day, and one is a draft. All have the same author, and none has a topic.
awk 'BEGIN {
  print "{\"put\":\"authors\",\"row\":{\"id\":1,\"country\":\"UK\"}}"
  for (i = 0; i < 750000; i++)
    printf "{\"put\":\"posts\",\"row\":{\"id\":%d,\"author_id\":1,\"day\":%d,\"draft\":%s}}\n",
      i, i / 10, i % 10 ? "false" : "true"
}' | "$PROGRAM" write db -

latest='where not draft order by day desc'
expect "$(page "posts($latest limit 20) { id }")" "749999 749978 22"
expect "$(page "posts($latest after (70000, 700005) limit 20) { id }")" "700004 699983 22"
expect "$(page "posts($latest after (5000, 50005) limit 20) { id }")" "50004 49983 22"
expect "$(page "authors { posts($latest after (5000, 50005) limit 20) { id } }")" "50004 49983 1 22"
expect "$(page 'posts(after (699999) limit 20) { id }')" "700000 700019 20"
expect "$(page 'posts(where author.country = "UK" order by day after (70000, 700005) limit 20) { id }')" \
  "700006 700025 20"

# Every row ties on the order's only term.
expect "$(page 'posts(order by topic after (null, 699999) limit 20) { id }')" "700000 700019 20"
expect "$(page 'posts(order by topic desc after (null, 50000) limit 20) { id }')" "49999 49980 20"

# No index has this order, so each page takes a scan.
expect "$(page 'posts(order by draft after (true, 249990) limit 20) { id }')" "250000 250190 750,000"

page 'posts(order by day after (69999, 699999)).count()' > /dev/null
expect "$(sed -n 1p out)" 50000
