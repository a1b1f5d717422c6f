#!/bin/sh
# A project of 10,000 stations and 200,000 readings, with more changes than inotify can queue.
set -eu
. "$(dirname "$0")/helpers.sh"

# write_project FOLDER SEED
write_project() {
  write_stations "$1" 10000 "$(seq 0 99)" '
    for (line = 0; line < 20; line++) {
      print (line % 2 ? "joint" : "bedding"), int(rand() * 361), int(rand() * 91) > file
    }' "$2"
}

mkdir p
start_watcher net
wait_for last_said '0 stations, 0 bedding poles, 0 joint poles'

write_project season 1
mv season p/
wait_for last_said '10,000 stations, 100,000 bedding poles, 100,000 joint poles'
expect_recount

kill -STOP $watcher
write_project p/season 2
rm -r p/season/7
kill -CONT $watcher
expect_recount

# These edits arrive while it's counting.
write_project p/season 3
mv p/season p/renamed
expect_recount

rm -r p/renamed
wait_for last_said '0 stations, 0 bedding poles, 0 joint poles'
[ "$(tail -n +2 net/grids.csv | grep -cv ',0,0$')" = 0 ]
[ ! -s complained ]
