#!/bin/sh
# A look that runs ahead of Linux's reports, which are queued behind those of many new folders.
# Going through a queue takes no time on the simulated machine.
set -eu
. "$(dirname "$0")/helpers.sh"

mkdir p
echo 'bedding 045 30' > p/a.txt
start_watcher net
wait_for last_said '1 station, 1 bedding pole, 0 joint poles'
cp net/grids.csv before

# The watcher is held up with a look at the whole project about to fall due.
touch p
sleep 0.15
kill -STOP $watcher
(cd p && mkdir $(seq 5000))
echo 'bedding 045 3o' > p/a.txt
mv p/a.txt p/b.txt
sleep 0.2
kill -CONT $watcher
wait_for last_said '1 station, 1 bedding pole, 0 joint poles, 1 file needs attention'
cmp before net/grids.csv
