#!/bin/sh
# Tests the output and exit codes of the built program, $PROGRAM. It runs in an empty folder.
set -eu

# Runs a command, saves what it prints in the files out and err, and checks its exit code.
expect_exit() {
  expected_code=$1
  shift
  code=0
  "$@" > out 2> err || code=$?
  if [ "$code" != "$expected_code" ]; then
    echo "$*: expected exit code $expected_code, but got $code: $(cat err)"
    exit 1
  fi
}

expect_text() {
  grep -qF -- "$2" "$1" || { echo "expected '$2' in $1, but got: $(cat "$1")"; exit 1; }
}

printf 'id,name\n1,Oslo\n2,Lima\n3,Pune\n' > places.csv
expect_exit 0 "$PROGRAM" create db/places id:int name:text --index id
expect_exit 0 "$PROGRAM" insert db/places places.csv
expect_exit 0 "$PROGRAM" scan db/places id
diff places.csv out

expect_exit 1 "$PROGRAM" insert db/places missing.csv
expect_text err 'no such file or folder'

# An insert whose report is lost says that its rows are in, so that nobody inserts them again.
to_full_disk() { "$@" > /dev/full; }
expect_exit 0 "$PROGRAM" create db/unsaid id:int name:text --index id
expect_exit 3 to_full_disk "$PROGRAM" insert db/unsaid places.csv
expect_text err "inserted 3 rows, but couldn't say so"
expect_exit 0 "$PROGRAM" scan db/unsaid id
diff places.csv out

# The exit code says so even if nothing else can.
all_to_full_disk() { "$@" > /dev/full 2>&1; }
expect_exit 3 all_to_full_disk "$PROGRAM" insert db/places places.csv
expect_exit 0 "$PROGRAM" scan db/places id
[ "$(wc -l < out)" = 7 ]

expect_exit 1 to_full_disk "$PROGRAM" analyze db/places
expect_text err "analyzed 6 rows, but couldn't say so"

expect_exit 0 "$PROGRAM" --help
expect_text out usage
