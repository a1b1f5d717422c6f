#!/bin/sh
# A look that runs ahead of Linux's reports, which are queued behind those of many new folders.
# Going through a queue takes no time on the simulated machine.
set -eu
. "$(dirname "$0")/helpers.sh"

mkdir p
start_watcher net
wait_for last_said '0 stations, 0 bedding poles, 0 joint poles'

# behind_backlog STEPS: they're taken just as a look at the whole project falls due.
behind_backlog() {
  mkdir p/n
  echo 'bedding 045 30' > p/n/a.txt
  wait_for last_said '1 station, 1 bedding pole, 0 joint poles'
  cp net/grids.csv before
  touch p
  sleep 0.15
  kill -STOP $watcher
  (cd p && mkdir $(seq 5000))
  sh -c "$1" &
  sleep 0.2
  kill -CONT $watcher
  wait $!
  wait_for last_said '1 station, 1 bedding pole, 0 joint poles, 1 file needs attention'
  cmp before net/grids.csv
  rm -r p/*
  wait_for last_said '0 stations, 0 bedding poles, 0 joint poles'
}

behind_backlog 'echo oops > p/n/a.txt; mv p/n/a.txt p/b.txt'
behind_backlog 'echo oops > p/n/a.txt; mv p/n p/s; mv p/s/a.txt p/s/b.txt'
behind_backlog '(sleep 1; echo oops) > p/n/a.txt'
behind_backlog 'mv p/n/a.txt p/b.txt; (sleep 1; echo oops) > p/b.txt'
