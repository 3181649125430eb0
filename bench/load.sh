#!/bin/sh
# Runs a dashboard's whole load, and prints the milliseconds that each part took.
#
#   load.sh PROGRAM FOLDER [time | memory | keep]
#
# `memory` prints each part's peak in KB instead. `keep` saves each part's output in FOLDER, so that
# two builds can be compared. The CSV files stay in FOLDER for the next run.
set -eu
program=$1
folder=$2
mode=${3:-time}
rows=$(dirname "$0")/../demo/rows.sh
db=$folder/db

if [ ! -d "$folder/csv" ]; then
  mkdir -p "$folder/csv"
  "$rows" media 1 2000000 > "$folder/csv/media"
  "$rows" places 1 1000000 > "$folder/csv/places"
  for batch in $(seq 0 19); do
    "$rows" media $((2000001 + 1000 * batch)) 1000 > "$folder/csv/media-$batch"
    "$rows" places $((1000001 + 1000 * batch)) 1000 > "$folder/csv/places-$batch"
  done
fi

pace() {
  if [ "$mode" = memory ]; then
    /usr/bin/time -a -o "$folder/peaks" -f %M "$program" "$@"
  else
    "$program" "$@"
  fi
}

load() {
  pace create "$db/media" id:int title:text album:int taken:int bytes:int \
    --index album --index taken --index bytes
  pace create "$db/places" id:int name:text city:text visits:int --index city --index visits
  for table in media places; do pace insert "$db/$table" "$folder/csv/$table"; done
}

analyze() {
  for table in media places; do pace analyze "$db/$table"; done
}

grow() {
  for batch in $(seq 0 19); do
    for table in media places; do pace insert "$db/$table" "$folder/csv/$table-$batch"; done
  done
}

albums() {
  for album in $(seq 0 20 4999); do pace scan "$db/media" album --from $album --to $album; done
}

first_50() {
  for step in $(seq 0 49); do
    pace scan "$db/media" album --from $((step * 100)) --sorted --limit 50
    pace scan "$db/media" taken --from $((1700000000 + step * 2400000)) --sorted --limit 50
    pace scan "$db/media" bytes --from $((step * 160000)) --sorted --limit 50
    pace scan "$db/places" city --from city-0$((100 + step * 10)) --sorted --limit 50
    pace scan "$db/places" visits --from $((step * 2000)) --sorted --limit 50
  done
}

# Runs a command on each index, for 0.1%, 1% and 10% of the rows.
ranges() {
  command=$1
  shift
  for share in 1 10 100; do
    pace $command "$db/media" album --to $((share * 5 - 1)) "$@"
    pace $command "$db/media" taken --from 1750000000 --to $((1750000000 + share * 120000)) "$@"
    pace $command "$db/media" bytes --to $((100000 + share * 8000)) "$@"
    pace $command "$db/places" city --from city-1000 --to city-$((999 + share * 4)) "$@"
    pace $command "$db/places" visits --to $((share * 100 - 1)) "$@"
  done
}

everything() {
  for column in album taken bytes; do pace scan "$db/media" $column "$@"; done
  for column in city visits; do pace scan "$db/places" $column "$@"; done
}

# Pages through a few lists, newest first.
screens() {
  for list in "media taken" "media taken --where album=8" "places city --where visits>50000"; do
    rm -f "$folder/mark"
    for screen in $(seq 1 15); do
      pace scan "$db"/$list --descending --limit 20 --bookmark "$folder/mark"
    done
  done
}

# Lists a few albums or cities that are far apart.
chosen() {
  for step in $(seq 0 9); do
    pace scan "$db/media" album --value $step --value $((4000 + step)) --sorted
    pace scan "$db/places" city --value city-010$step --value city-190$step --descending --limit 20
  done
}

total=0
part() {
  name=$1
  shift
  out=/dev/null
  if [ "$mode" = keep ]; then out=$folder/$name.out; fi
  rm -f "$folder/peaks"
  start=$(date +%s%N)
  "$@" > "$out"
  took=$((($(date +%s%N) - start) / 1000000))
  total=$((total + took))
  if [ "$mode" = memory ]; then took=$(sort -n "$folder/peaks" | tail -n 1); fi
  printf '%-18s %6d\n' "$name" "$took"
}

rm -rf "$db"
part load load
part analyze analyze
part grow grow
part albums albums
part first-50 first_50
part ranges ranges scan
part ranges-sorted ranges scan --sorted
part ranges-sorted-1MB ranges scan --sorted --memory 1000000
part all everything
part all-sorted everything --sorted
part all-sorted-1MB everything --sorted --memory 1000000
part compare ranges compare
part compare-sorted ranges compare --sorted
part screens screens
part ranges-descending ranges scan --descending --where 'id!=1'
part chosen chosen
if [ "$mode" != memory ]; then printf '%-18s %6d\n' total "$total"; fi
