#!/bin/sh
# Checks the built program on a million rows against awk and sort, and runs the demo.
set -eu
export LC_ALL=C
demo=$(dirname "$0")/../demo

"$demo/rows.sh" media 1 600000 > first.csv
"$demo/rows.sh" media 600001 400000 > second.csv
"$PROGRAM" create media id:int title:text album:int taken:int bytes:int --index album --index bytes
"$PROGRAM" insert media first.csv
"$PROGRAM" insert media second.csv
"$PROGRAM" analyze media
awk 'FNR > 1' first.csv second.csv > all

# From a handful of rows to all of them.
for greatest in 100200 108000 130000 900000 9000000; do
  awk -F, -v greatest=$greatest '$5 <= greatest' all > matching
  "$PROGRAM" scan media bytes --to $greatest > out
  tail -n +2 out | sort -t, -k1,1n | cmp - matching

  sort -s -t, -k5,5n matching > expected
  "$PROGRAM" scan media bytes --to $greatest --sorted --memory 100000 > out
  tail -n +2 out | cmp - expected

  # The smooth scan stays within twice the cost of the better plain scan.
  "$PROGRAM" compare media bytes --to $greatest > costs
  tr -d , < costs | awk '
    { cost[$1] = $7 + 0 }
    END { exit !(0 < cost["smooth"] && cost["smooth"] <= 2 * cost["index"] && cost["smooth"] <= 2 * cost["table"]) }
  ' || { cat costs; exit 1; }
done

"$demo/dashboard.sh" "$PROGRAM" dashboard > shown
grep -q 'expect 0 matches, so a planner would pick the index scan' shown
