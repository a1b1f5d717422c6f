#!/bin/sh
# An edit among 20,000 stations shows in under a second, though all of them are remembered first.
set -eu
. "$(dirname "$0")/helpers.sh"

mkdir p
(cd p && mkdir $(seq 0 99))
awk 'BEGIN {
  for (station = 0; station < 20000; station++) {
    file = "p/" station % 100 "/" station ".txt"
    for (line = 0; line < 20; line++) print "joint", int(rand() * 3600) / 10, int(rand() * 91) > file
    close(file)
  }
}'

start_watcher net
wait_for last_said '20,000 stations, 0 bedding poles, 400,000 joint poles'

# The quickest edit is judged, since other scripts share the machine.
quickest=1000
for beds in $(seq 2 11); do
  began=$(date +%s%3N)
  yes 'bedding 045 30' | head -n $beds > p/0/0.txt
  wait_for last_said "20,000 stations, $beds bedding poles, 399,980 joint poles"
  took=$(($(date +%s%3N) - began))
  echo "an edit took $took ms"
  if [ $took -lt $quickest ]; then quickest=$took; fi
done
[ $quickest -lt 1000 ]

kill -KILL $watcher
wait $watcher 2> /dev/null || true
cp net/grids.csv before
for file in p/7/*.txt p/0/0.txt; do echo oops >> "$file"; done
start_watcher net
wait_for last_said '20,000 stations, 11 bedding poles, 399,980 joint poles, 201 files need attention'
cmp before net/grids.csv

# However often the project folder is touched as a watch starts, its first count has every station.
kill -KILL $watcher
wait $watcher 2> /dev/null || true
rm said
start_watcher net
has_counted() { touch p; [ -s said ]; }
wait_for has_counted
[ "$(head -n 1 said)" = \
  '20,000 stations, 11 bedding poles, 399,980 joint poles, 201 files need attention' ]
cmp before net/grids.csv
