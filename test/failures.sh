#!/bin/sh
# Fails the built program's writes, and kills it, while its cores share a large insert or sort.
set -eu
export LC_ALL=C TMPDIR="$PWD"
rows=$(dirname "$0")/../demo/rows.sh

"$rows" media 1 20000 > first.csv
"$rows" media 20001 400000 > more.csv
awk 'FNR > 1' first.csv | sort -s -t, -k3,3n > before
awk 'FNR > 1' first.csv more.csv | sort -s -t, -k3,3n > after

# With five indexes, the base is the largest file, and so can be the one that meets a limit.
"$PROGRAM" create small id:int title:text album:int taken:int bytes:int \
  --index album --index id --index title --index taken --index bytes
"$PROGRAM" insert small first.csv

start_again() {
  rm -rf media
  cp -R small media
}

# Prints `before` or `after` if both the index and the rows are just those.
state() {
  "$PROGRAM" scan media album --sorted > by_index
  "$PROGRAM" scan media album --sorted --method table | cmp - by_index
  for name in before after; do
    if tail -n +2 by_index | cmp -s - $name; then echo $name; fi
  done
}

# Runs a command that can't make any file larger than this many KiB, much as on a full disk.
within() (
  trap '' XFSZ
  ulimit -f $(($1 * 2))
  shift
  exec "$@"
)

# Runs a command that has to exit with 1, and with this in its message.
fails_with() {
  message=$1
  shift
  code=0
  "$@" 2> err || code=$?
  if [ $code != 1 ] || ! grep -q -- "$message" err; then
    echo "$*: expected exit code 1 and '$message', but got $code: $(cat err)" >&2
    exit 1
  fi
}

# An insert that fails at its rows, its spills or its base leaves nothing, and the next one works.
start_again
fails_with 'rows.pace' within 8000 "$PROGRAM" insert media more.csv
[ "$(state)" = before ]
fails_with 'missing' env TMPDIR="$PWD/missing" "$PROGRAM" insert media more.csv
[ "$(state)" = before ]
fails_with 'indexes-420000.pace' within 25000 "$PROGRAM" insert media more.csv
[ "$(state)" = before ]
"$PROGRAM" insert media more.csv
[ "$(state)" = after ]
[ "$(ls -A media | xargs)" = "catalog.pace indexes-420000.pace rows.pace" ]

# A sort whose spills don't fit has only printed the first of the right rows.
for method in smooth table; do
  {
    fails_with 'too large' within 2000 \
      "$PROGRAM" scan media album --sorted --memory 1000000 --method $method
    touch failed_$method
  } | cat > out
  [ -f failed_$method ]
  head -c "$(wc -c < out)" by_index | cmp - out
done

# Output that doesn't fit is a failure, whichever core prints it.
for options in "" "--sorted" "--method index" "--method table"; do
  fails_with 'too large' within 5000 "$PROGRAM" scan media album $options > out
done

# An insert that's killed is kept whole or not at all.
for delay in 0.01 0.03 0.06 0.1 0.15; do
  start_again
  "$PROGRAM" insert media more.csv > said &
  sleep $delay
  kill -9 $! 2> /dev/null || true
  wait $! 2> /dev/null || true
  if [ "$(state)" = before ]; then
    [ ! -s said ]
    "$PROGRAM" insert media more.csv
  fi

  [ "$(state)" = after ]
done
