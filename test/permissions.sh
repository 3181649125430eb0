#!/bin/sh
# Checks that the built program gives a table's new files the permissions of its rows.
set -eu
export LC_ALL=C
rows=$(dirname "$0")/../demo/rows.sh

"$rows" media 1 50000 > first.csv
"$rows" media 50001 50000 > more.csv

# Makes a table whose files have this mode.
start_with() {
  rm -rf media
  umask 022
  "$PROGRAM" create media id:int title:text album:int taken:int bytes:int --index title
  "$PROGRAM" insert media first.csv
  chmod "$1" media/*
}

# Checks the folder's names, and that `ls -ln` shows the same mode, owner and group for each.
expect_files() {
  expected=$1
  shift
  found=$(ls -Aln media | awk 'NR > 1 { print substr($1, 1, 10), $3, $4 }' | sort -u)
  if [ "$(ls -A media | xargs)" != "$*" ] || [ "$found" != "$expected" ]; then
    echo "expected $* with $expected, but got: $(ls -Aln media)"
    exit 1
  fi
}

# A private table stays private.
start_with 600
owners=$(ls -ln media/rows.pace | awk '{ print $3, $4 }')
"$PROGRAM" insert media more.csv
"$PROGRAM" analyze media
expect_files "-rw------- $owners" catalog.pace indexes-100000.pace rows.pace statistics.pace

# A shared one stays shared.
start_with 644
umask 077
"$PROGRAM" insert media more.csv
expect_files "-rw-r--r-- $owners" catalog.pace indexes-100000.pace rows.pace

# Root leaves a table to its owner and group.
if [ "$(id -u)" = 0 ]; then
  start_with 640
  chown 1234:5678 media/*
  "$PROGRAM" insert media more.csv
  "$PROGRAM" analyze media
  expect_files "-rw-r----- 1234 5678" catalog.pace indexes-100000.pace rows.pace statistics.pace
fi
