#!/bin/sh
# Checks the built program on a million rows against awk and sort, and runs the demo.
set -eu
export LC_ALL=C
demo=$(dirname "$0")/../demo

"$demo/rows.sh" media 1 600000 > first.csv
"$demo/rows.sh" media 600001 398000 > second.csv
"$demo/rows.sh" media 998001 2000 > small.csv
"$PROGRAM" create media id:int title:text album:int taken:int bytes:int --index album --index bytes
"$PROGRAM" insert media first.csv
"$PROGRAM" insert media second.csv
"$PROGRAM" insert media small.csv
"$PROGRAM" analyze media
awk 'FNR > 1' first.csv second.csv small.csv > all

# From a handful of rows to all of them.
for greatest in 100200 108000 130000 900000 9000000; do
  awk -F, -v greatest=$greatest '$5 <= greatest' all > matching
  "$PROGRAM" scan media bytes --to $greatest > out
  tail -n +2 out | sort -t, -k1,1n | cmp - matching

  sort -s -t, -k5,5n matching > expected
  for options in "--memory 100000" "--memory 1000000" "" "--method index" "--method table"; do
    "$PROGRAM" scan media bytes --to $greatest --sorted $options > out
    tail -n +2 out | cmp - expected
  done

  # The smooth scan stays within twice the cost of the better plain scan.
  "$PROGRAM" compare media bytes --to $greatest > costs
  tr -d , < costs | awk '
    { cost[$1] = $7 + 0 }
    END { exit !(0 < cost["smooth"] && cost["smooth"] <= 2 * cost["index"] && cost["smooth"] <= 2 * cost["table"]) }
  ' || { cat costs; exit 1; }
done

# Many equal keys, which come in the order of their inserts.
sort -s -t, -k3,3n all > expected
"$PROGRAM" scan media album --sorted > out
tail -n +2 out | cmp - expected

# Whichever core meets a damaged page, only the rows before it are printed.
"$PROGRAM" scan media bytes > whole
printf 'damage' | dd of=media/rows.pace bs=1 seek=30000000 conv=notrunc 2> /dev/null
if "$PROGRAM" scan media bytes > out 2> err; then exit 1; fi
grep -q 'damaged data in "page 3662 of' err
head -c "$(wc -c < out)" whole | cmp - out

"$demo/dashboard.sh" "$PROGRAM" dashboard > shown
grep -q 'expect 0 matches, so a planner would pick the index scan' shown
