#!/bin/sh
# The list of 20,000 stations keeps up with edits, is never seen in part, and counts as they do.
set -eu
. "$(dirname "$0")/helpers.sh"

write_stations p 20000 "$(seq 0 99)" '
  for (line = 0; line < 20; line++) print "joint", int(rand() * 36000) / 100, int(rand() * 91) > file'

# Here the list would be a station.
status=0
"$PROGRAM" p --out p/net --readings --once 2> complained || status=$?
[ $status = 2 ]
grep -q 'readings.txt would be a station' complained
rmdir p/net

start_watcher p/.net --readings
wait_for last_said '20,000 stations, 0 bedding poles, 400,000 joint poles'

# Each edit keeps the number of readings, so a reader has to find that many every time.
(for _ in $(seq 600); do
  [ ! -e edited ] || break
  wc -l < p/.net/readings.txt
  sleep 0.02
done) > sizes &
reader=$!

write_strike() {
  yes "joint $1 5" | head -n 20 > p/0/0.txt
  wait_for grep -qx "joint 0$1 05  # 0/0.txt" p/.net/readings.txt
}

expect_quick_edits write_strike $(seq 10 19)
touch edited
wait $reader
[ "$(sort -u sizes)" = 400000 ]

# The whole list is what awk makes of the files.
(cd p && printf '%s\n' */*.txt | LC_ALL=C sort | xargs awk '{
  zeros = $2 < 10 ? "00" : $2 < 100 ? "0" : ""
  printf "%s %s%s %02d  # %s\n", $1, zeros, $2, $3, FILENAME
}') > expected
cmp expected p/.net/readings.txt

echo oops >> p/7/7.txt
wait_for grep -q '# 7/7.txt (earlier)$' p/.net/readings.txt
kill -TERM $watcher
expect_watcher_exit 143
"$PROGRAM" p/.net --out alone --once > said
last_said '1 station, 0 bedding poles, 400,000 joint poles'
cmp alone/grids.csv p/.net/grids.csv
