#!/bin/sh
# Runs the built program, $PROGRAM, on 610,000 rows and on very deep and wide requests.
set -eu

expect() {
  [ "$1" = "$2" ] || { echo "expected '$2', but got '$1'"; exit 1; }
}

cat > schema <<'END'
table authors { key id: int, many posts: posts.author = id }
table posts {
  key id: int, author: int, day: int, index (author, day)
  one writer: authors.id = author, many comments: comments.post = id
}
table comments { key id: int, post: int, body: text, index (post) }
END

# Each author has 20 posts, and each post has 2 comments.
awk 'BEGIN {
  for (i = 0; i < 10000; i++) printf "{\"put\":\"authors\",\"row\":{\"id\":%d}}\n", i
  for (i = 0; i < 200000; i++)
    printf "{\"put\":\"posts\",\"row\":{\"id\":%d,\"author\":%d,\"day\":%d}}\n", i, i % 10000, -i
  for (i = 0; i < 400000; i++)
    printf "{\"put\":\"comments\",\"row\":{\"id\":%d,\"post\":%d,\"body\":\"hi\"}}\n", i, i % 200000
}' > rows

"$PROGRAM" define db schema
"$PROGRAM" write db rows

latest='{ posts(order by day desc limit 3) { day comments { body } } }'
"$PROGRAM" query db --plans "authors $latest" > all
expect "$(grep 'flat quer' all)" "3 flat queries"
expect "$(grep -c '"day"' all) $(grep -c '"body"' all)" "30000 60000"

# A few authors take as many queries, which read only the rows that they return.
"$PROGRAM" query db --plans "authors(limit 5) $latest" > few
expect "$(grep 'flat quer' few)" "3 flat queries"
expect "$(awk '$1 == "read" { printf "%s ", $2 }' few)" "5 15 30 "

# No row passes this filter, so the index that has the order is soon given up for a scan.
"$PROGRAM" query db --plans 'comments(where body = "none" order by post limit 5)' > rare
expect "$(grep -c 'chose scan comments (' rare)" 1
lookups=$(awk '/gave up on scan comments\(post\)/ { gsub(",", ""); print $(NF - 1) }' rare)
[ "$lookups" -lt 70000 ]

# A writer that's killed at any moment leaves all of its changes or none.
sed 's/"hi"/"bye"/' rows > changed
for delay in 0.2 0.5 0.8; do
  timeout -s KILL "$delay" "$PROGRAM" write db changed || [ $? = 137 ]
  count=$("$PROGRAM" query db 'comments(where body = "bye") { id }' | awk '/id/ { n++ } END { print n + 0 }')
  [ "$count" = 0 ] || expect "$count" 400000
done

"$PROGRAM" write db rows
"$PROGRAM" compact db
"$PROGRAM" query db --plans "authors $latest" | cmp - all

awk 'BEGIN {
  printf "posts(limit 1)"
  for (i = 0; i < 249; i++) printf "{ writer { posts(limit 1)"
  for (i = 0; i < 249; i++) printf "} }"
}' | "$PROGRAM" query db --plans - > deep
expect "$(grep 'flat quer' deep)" "250 flat queries"

awk 'BEGIN {
  printf "authors(limit 1) {"
  for (i = 0; i < 100000; i++) printf " id%d: id", i
  printf "}"
}' | "$PROGRAM" query db - > wide
expect "$(grep -o '"id[0-9]*"' wide | grep -c id)" 100000
