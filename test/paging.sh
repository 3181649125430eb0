#!/bin/sh
# Pages through the demo's 2,000,000 media and 1,000,000 places, and checks the rows and the costs.
set -eu
export LC_ALL=C TMPDIR="$PWD"
rows=$(dirname "$0")/../demo/rows.sh

"$rows" media 1 2000000 > media.csv
"$rows" places 1 1000000 > places.csv
"$PROGRAM" create media id:int title:text album:int taken:int bytes:int \
  --index album --index taken --index bytes
"$PROGRAM" create places id:int name:text city:text visits:int --index city --index visits
"$PROGRAM" insert media media.csv
"$PROGRAM" insert places places.csv

# Checks the smooth scan's cost for one screen, against a number or against `tables` table scans.
costs_at_most() {
  most=$1
  shift
  "$PROGRAM" compare "$@" --limit 20 > costs
  tr -d , < costs | awk -v most="$most" '
    { cost[$1] = $7 + 0 }
    END { exit !(0 < cost["smooth"] && cost["smooth"] <= (most ~ /tables/ ? most * cost["table"] : most + 0)) }
  ' || { echo "$*: expected at most $most"; cat costs; exit 1; }
}

# Goes through the list in `expected` by long steps, and checks a short screen after each.
page_through() {
  step=$1
  shift
  rm -f mark
  : > shown
  while :; do
    costs_at_most 1000 "$@" --bookmark mark
    "$PROGRAM" scan "$@" --bookmark mark --limit 20 > screen
    "$PROGRAM" scan "$@" --bookmark mark --limit "$step" --memory 1000000 > long
    tail -q -n +2 screen long >> shown
    [ "$(wc -l < long)" -gt "$step" ] || break
  done

  cmp shown expected
}

# Each list has a table, a column, the key for sort and a step. The first cities are long ties.
for list in "media taken 4,4n 700001" "media album 3,3n 700001" "places city 3,3 110003"; do
  set -- $list
  tail -n +2 "$1.csv" | sort -s -t, -k"$3" > expected
  page_through "$4" "$1" "$2"
  tac expected > reversed
  mv reversed expected
  page_through "$4" "$1" "$2" --descending
done

for order in --sorted --descending; do
  for list in "media album" "media taken" "media bytes" "places city" "places visits"; do
    costs_at_most 3tables $list $order --where 'id<0'
  done
done

# The entries of the rows that fail have to spill, and these lists spill the most.
costs_at_most 3tables places city --descending --where 'id<0' --memory 0
costs_at_most 3tables places visits --sorted --where 'id<0' --memory 0
awk -F, 'NR > 1 && $4 < 100' places.csv | sort -s -t, -k3,3 > expected
"$PROGRAM" scan places city --sorted --where 'visits<100' --memory 0 | tail -n +2 | cmp - expected

# One album, newest first, by each method in turn.
costs_at_most 4000 media taken --descending --where album=8
awk -F, '$3 == 8' media.csv | sort -s -t, -k4,4n | tac > expected
album() { "$PROGRAM" scan media taken --descending --where album=8 --bookmark mark "$@"; }
rm mark
for turn in $(seq 1 8); do
  for method in smooth index table; do album --limit 20 --method $method | tail -n +2; done
done > shown
cmp shown expected

# A few albums that are far apart.
for order in "" --descending; do
  "$PROGRAM" compare media album --value 8 --value 4000 $order > costs
  awk '$1 == "smooth" { pages = $3 } END { exit !(pages ~ /^[0-9]+$/ && pages <= 20) }' costs ||
    { echo "expected at most 20 index pages"; cat costs; exit 1; }
done

awk -F, '$3 == 8 || $3 == 4000' media.csv | sort -s -t, -k3,3n > expected
page_through 200 media album --value 4000 --value 8

# 40,000 values, which take about half of the longest command line.
awk -F, 'NR % 50 == 2 { print "--value=" $5 }' media.csv > values
awk -F, 'NR == FNR { chosen[$0]; next } ("--value=" $5) in chosen' values media.csv |
  sort -s -t, -k5,5n > expected
for method in smooth index table; do
  "$PROGRAM" scan media bytes $(cat values) --sorted --method $method | tail -n +2 | cmp - expected
done

# Output that's lost leaves the mark where it was, whether it's short or long.
rm mark
album --limit 20 > screen
cp mark before
if album --limit 20 > /dev/full 2> err; then exit 1; fi
if "$PROGRAM" scan media taken --descending --bookmark mark > /dev/full 2> err; then exit 1; fi
"$PROGRAM" scan media taken --descending --bookmark mark | head -n 1 > screen
cmp mark before

# A mark that can't be saved is a failure.
code=0
"$PROGRAM" scan media taken --limit 20 --bookmark missing/mark > screen 2> err || code=$?
[ $code = 1 ]
grep -q missing/mark err
