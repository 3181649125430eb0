#!/bin/sh
# Builds a dashboard's media and places tables in a new folder, and compares the scans on them.
#
#   dashboard.sh PROGRAM FOLDER
set -e
program=$1
folder=$2
rows=$(dirname "$0")/rows.sh

show() {
  printf '\n# %s\n' "$1"
  name=$2
  shift 2
  echo "pace compare $name $*"
  "$program" compare "$folder/$name" "$@"
}

"$program" create "$folder/media" id:int title:text album:int taken:int bytes:int \
  --index album --index taken --index bytes
"$rows" media 1 200000 | "$program" insert "$folder/media"
"$program" analyze "$folder/media"

"$program" create "$folder/places" id:int name:text city:text visits:int --index city --index visits
"$rows" places 1 2000 | "$program" insert "$folder/places"
"$program" analyze "$folder/places"

# The statistics hear nothing of these rows.
"$rows" media 200001 100000 5000 | "$program" insert "$folder/media"
"$rows" places 2001 198000 | "$program" insert "$folder/places"

show "A small album: single lookups, as good as the index" media album --from 8 --to 8
show "Albums that the statistics have never seen" media album --from 5000 --sorted
show "A fortnight of photos, nearly in table order" \
  media taken --from 1705000000 --to 1706209600 --sorted
show "Places in the big cities, on every page" places city --to city-0019
show "The same in order, with so little memory that held rows spill" \
  places city --to city-0019 --sorted --memory 1000000
show "The first screen of a sorted list" places visits --sorted --limit 20
