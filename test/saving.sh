#!/bin/sh
# --once during saves on a real disk, which says whether a file is still open, and among 20,000
# emptied stations.
set -eu
. "$(dirname "$0")/helpers.sh"

count() { "$PROGRAM" p --out net --once > said 2> complained; }

mkdir p
for beginning in '' 'bedding 010 30'; do
  printf 'bedding 010 30\njoint 120 85\n' > p/s01.txt
  count
  exec 3> p/s01.txt
  [ -z "$beginning" ] || echo "$beginning" >&3
  count 3>&- &
  sleep 0.2
  echo 'joint 120 8o' >&3
  exec 3>&-
  if wait $!; then echo 'the typo was missed'; exit 1; fi
  last_said '1 station, 1 bedding pole, 1 joint pole, 1 file needs attention'
done

# fill_stations TEXT
fill_stations() { write_stations p 20000 . "printf \"$1\" > file"; }

# Prints how many milliseconds a count took.
time_count() {
  began=$(date +%s%3N)
  count
  echo $(($(date +%s%3N) - began))
}

# The first count waits, and the second has nothing to wait for. The least delay is judged, since
# other scripts share the machine.
rm p/s01.txt
fill_stations 'joint 120 85\n'
count
cp net/.last-good full
fill_stations ''
for _ in $(seq 10); do
  cp full net/.last-good
  waiting=$(time_count)
  last_said '20,000 stations, 0 bedding poles, 0 joint poles'
  delay=$((waiting - $(time_count)))
  echo "the empty files delayed a count by $delay ms"
  [ $waiting -ge 2000 ]
  if [ $delay -le 3000 ]; then exit 0; fi
done
exit 1
