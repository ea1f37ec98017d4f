#!/bin/sh
# Runs the built program, $PROGRAM, on rows that are too large for its cache. Each command takes
# about a second, or minutes if it reads a large row again for each key that it seeks.
set -eu

cat > schema <<'END'
table posts { key id: int, day: int, one image: images.post = id, one cover: images.post = day }
table images { key post: int, data: text? }
END

put_image() {
  printf '{"put":"images","row":{"post":%d,"data":"' "$1"
  head -c "$2" /dev/zero | tr '\0' x
  printf '"}}\n'
}

# One post in a thousand has an image, and the days don't follow the keys.
"$PROGRAM" define blog schema
{
  for i in $(seq 0 199); do put_image $((i * 1000)) 1000000; done
  awk 'BEGIN {
    for (i = 0; i < 200000; i++)
      printf "{\"put\":\"posts\",\"row\":{\"id\":%d,\"day\":%d}}\n", i, i * 7919 % 200000
  }'
} | "$PROGRAM" write blog -
timeout 30 "$PROGRAM" query blog 'posts(order by day) { image { post } }' > joined
[ "$(grep -c '"post"' joined) $(grep -c null joined)" = "200 199800" ]
timeout 30 "$PROGRAM" query blog 'posts(where cover.data != null) { id }' > filtered
[ "$(grep -c '"id"' filtered)" = 200 ]

# Small rows follow one that's larger than the whole cache.
"$PROGRAM" define huge schema
put_image 0 70000000 | "$PROGRAM" write huge -
seq 10000 | sed 's/.*/{"put":"images","row":{"post":&}}/' | timeout 30 "$PROGRAM" write huge -
[ "$("$PROGRAM" query huge 'images { post }' | grep -c post)" = 10001 ]
