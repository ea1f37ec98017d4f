#!/bin/sh
# Runs the built program, $PROGRAM, on paths and totals, with 750,000 posts and 2 million comments.
set -eu

expect() {
  [ "$1" = "$2" ] || { echo "expected '$2', but got '$1'"; exit 1; }
}

# Each query takes a few seconds at most, or hours if it scans for each parent.
query() { timeout 120 "$PROGRAM" query db --plans "$1" > out; }
rows_read() { awk '$1 == "read" { printf "%s ", $2 }' out; }

cat > indexed <<'END'
table authors { key id: int, country: text, many posts: posts.author_id = id }
table posts {
  key id: int, author_id: int, day: int
  index (day)
  one author: authors.id = author_id, many comments: comments.post_id = id
}
table comments {
  key id: int, post_id: int, one post: posts.id = post_id
  index (post_id)
}
END

# One author in five is in the UK. The first 500,000 posts have 3 comments, and the others have 2.
"$PROGRAM" define db indexed
awk 'BEGIN {
  for (i = 0; i < 50000; i++)
    printf "{\"put\":\"authors\",\"row\":{\"id\":%d,\"country\":\"%s\"}}\n", i, i % 5 ? "US" : "UK"
  for (i = 0; i < 750000; i++)
    printf "{\"put\":\"posts\",\"row\":{\"id\":%d,\"author_id\":%d,\"day\":%d}}\n", i, i % 50000, i
  for (i = 0; i < 2000000; i++)
    printf "{\"put\":\"comments\",\"row\":{\"id\":%d,\"post_id\":%d}}\n", i, i % 750000
}' | "$PROGRAM" write db -

query 'posts(order by day desc limit 20) { comments.count() }'
expect "$(grep -c '"count": 2}' out) $(rows_read)" "20 20 40 "

query 'posts(where author.country = "UK" order by day desc limit 20) { author.country }'
expect "$(grep -c '"country": "UK"' out) $(rows_read)" "20 100 "

grep -v index indexed | "$PROGRAM" define db -
query 'posts(order by comments.count() desc limit 20) { id }'
expect "$(sed -n 2p out) $(rows_read)" '  {"id": 499999}, 750,000 2,000,000 '

query 'comments(where post.author.country = "UK").count()'
expect "$(sed -n 1p out)" 400000

# The rest is on two rows, with very deep and wide requests.
rm -r db
echo 'table t { key id: int, up: int, many all: t.up = up, one first: t.id = up }' | "$PROGRAM" define db -
printf '{"put":"t","row":{"id":%d,"up":1}}\n' 1 2 | "$PROGRAM" write db -
repeat() { awk -v text="$1" -v count="$2" 'BEGIN { for (i = 0; i < count; i++) printf text, i }'; }

# Each level doubles the sum, which is 2^200.
query "t.sum($(repeat 'all.sum(' 199)up$(repeat ')' 200)"
expect "$(sed -n 1p out)" 1606938044258990275541962092341162602522202993782792835301376

query "t(where $(repeat 'all(where ' 499)id$(repeat ' > 0).count()' 500)"
expect "$(sed -n 1p out) $(grep 'flat quer' out)" "2 500 flat queries"

query "t.max($(repeat 'first.' 499)id)"
expect "$(sed -n 1p out) $(grep 'flat quer' out)" "1 1 flat query"

echo "t(where $(repeat 'all.count() = %d or ' 20000)first.id = 9) { $(repeat 'n%d: all.count() ' 20000)}" |
  query -
expect "$(grep -o '": 2' out | wc -l) $(grep 'flat quer' out)" "40000 40,001 flat queries"
