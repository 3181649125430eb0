#!/bin/sh
# Checks the smooth scan on a million photos whose albums come in bursts. Those look dense while
# they last, so it reads on in vain, and can cost more than twice as much as a plain scan.
set -eu
export LC_ALL=C

# The least and most rows in a burst, how many albums there are, and the worst cost that's allowed,
# in percent of the better plain scan's. Each of those is just above what the pace gives today.
for shape in "2 12 5000 210" "20 200 500 270" "200 1000 100 390" "2000 3000 40 480"; do
  set -- $shape
  awk -v least="$1" -v most="$2" -v albums="$3" '
    function below(n) { seed = seed * 48271 % 2147483647; return seed % n }
    BEGIN {
      seed = 12346
      print "id,title,album,taken,bytes"
      for (id = 1; id <= 1000000; id++) {
        if (left == 0) { left = least + below(most - least + 1); album = below(albums) }
        left--
        printf "%d,IMG_%07d.jpg,%d,%d,%d\n", id, id, album, id, id
      }
    }' > media.csv

  rm -rf media
  "$PROGRAM" create media id:int title:text album:int taken:int bytes:int --index album
  "$PROGRAM" insert media media.csv

  awk -F, 'NR > 1 && 3 <= $3 && $3 <= 12' media.csv | sort -s -t, -k3,3n > expected
  "$PROGRAM" scan media album --from 3 --to 12 --sorted --memory 300000 > out
  tail -n +2 out | cmp - expected

  for first in $(seq 0 39); do
    for more in 0 2 9 49; do
      "$PROGRAM" compare media album --from $first --to $((first + more)) > costs
      tr -d , < costs | awk -v percent="$4" '
        { cost[$1] = $7 + 0 }
        END {
          best = cost["index"] < cost["table"] ? cost["index"] : cost["table"]
          exit !(0 < cost["smooth"] && 100 * cost["smooth"] <= percent * best)
        }
      ' || { echo "bursts of $1 to $2, albums $first and $more more:"; cat costs; exit 1; }
    done
  done
done
