#!/bin/sh
# Prints made-up rows as CSV, the same every time.
#
#   rows.sh media FIRST_ID COUNT [FIRST_ALBUM]  photos, roughly in the order taken, in 5,000 albums
#   rows.sh places FIRST_ID COUNT               places, half of them in the first 20 of 2,000 cities
set -e
awk -v table="$1" -v first="$2" -v count="$3" -v album="${4:-0}" '
  function below(n) { seed = seed * 48271 % 2147483647; return seed % n }
  BEGIN {
    seed = first + 12345
    print (table == "media" ? "id,title,album,taken,bytes" : "id,name,city,visits")
    for (id = first; id < first + count; id++) {
      if (table == "media") {
        printf "%d,IMG_%07d.jpg,%d,%d,%d\n", id, id, album + below(5000),
          1700000000 + id * 60 + below(600), 100000 + below(8000000)
      } else {
        printf "%d,Place number %d,city-%04d,%d\n", id, id, below(below(2) ? 20 : 2000),
          below(100000)
      }
    }
  }'
