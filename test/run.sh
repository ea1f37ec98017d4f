#!/bin/sh
# Runs the built program, $PROGRAM, on real files.
set -eu

echo 'table notes { key id: int, body: text }' > schema
"$PROGRAM" define db schema
"$PROGRAM" schema db | diff schema -

# No write is lost when many run at once.
writers=
for id in $(seq 20); do
  echo "{\"put\": \"notes\", \"row\": {\"id\": $id, \"body\": \"hi\"}}" | "$PROGRAM" write db - &
  writers="$writers $!"
done
for writer in $writers; do wait "$writer"; done
[ "$("$PROGRAM" query db notes | grep -c hi)" = 20 ]

# Damage gives an error, and no rows.
"$PROGRAM" compact db
sed -i 's/hi/ho/' db/nodes-2
code=0
"$PROGRAM" query db notes > out 2> err || code=$?
[ "$code" = 3 ]
[ ! -s out ]
grep -q 'fails its checksum' err
