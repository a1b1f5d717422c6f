#!/bin/sh
# An edit among 20,000 stations shows in under a second, though all of them are remembered first.
set -eu
. "$(dirname "$0")/helpers.sh"

write_stations p 20000 "$(seq 0 99)" '
  for (line = 0; line < 20; line++) print "joint", int(rand() * 3600) / 10, int(rand() * 91) > file'

start_watcher net
wait_for last_said '20,000 stations, 0 bedding poles, 400,000 joint poles'

write_beds() {
  yes 'bedding 045 30' | head -n $1 > p/0/0.txt
  wait_for last_said "20,000 stations, $1 bedding poles, 399,980 joint poles"
}

expect_quick_edits write_beds $(seq 2 11)

kill -KILL $watcher
wait $watcher 2> /dev/null || true
cp net/grids.csv before
for file in p/7/*.txt p/0/0.txt; do echo oops >> "$file"; done
start_watcher net
wait_for last_said '20,000 stations, 11 bedding poles, 399,980 joint poles, 201 files need attention'
cmp before net/grids.csv

# However often the project folder is touched as a watch starts, its first count has every station.
kill -KILL $watcher
wait $watcher 2> /dev/null || true
rm said
start_watcher net
has_counted() { touch p; [ -s said ]; }
wait_for has_counted
[ "$(head -n 1 said)" = \
  '20,000 stations, 11 bedding poles, 399,980 joint poles, 201 files need attention' ]
cmp before net/grids.csv
