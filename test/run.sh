#!/bin/sh
# Runs the built program, $PROGRAM, on real files.
set -eu

echo 'table notes { key id: int, body: text }' > schema
"$PROGRAM" define db schema
"$PROGRAM" schema db | diff schema -
