#!/bin/sh
# Signals that come while five million readings are being taken in, which takes many seconds.
set -eu
. "$(dirname "$0")/helpers.sh"

mkdir p
echo 'bedding 045 30' > p/a.txt
write_season

# These fall before the files are read, while they're read and while they're counted.
for delay in 0.1 0.7 4; do
  rm -f said
  start_watcher net
  wait_for last_said '1 station, 1 bedding pole, 0 joint poles'
  cp net/grids.csv before
  mv season p/
  sleep $delay
  kill -TERM $watcher
  expect_watcher_exit 143
  [ ! -s complained ]

  # What's left is a whole count, and not part of one.
  cmp -s before net/grids.csv || grep -q '<h1>5,001 stations' net/stereonet.html
  mv p/season .
done
