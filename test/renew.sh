#!/bin/sh
# The page is renewed while five million readings are taken in, which takes about 25 seconds.
# Counting takes no time on the simulated machine.
set -eu
. "$(dirname "$0")/helpers.sh"

mkdir p
echo 'bedding 045 30' > p/a.txt
write_season
start_watcher net
wait_for last_said '1 station, 1 bedding pole, 0 joint poles'
mv season p/

for _ in $(seq 400); do
  if last_said '5,001 stations, 1 bedding pole, 5,000,000 joint poles'; then exit 0; fi
  age=$(($(date +%s) - $(stat -c %Y net/stereonet.html)))
  [ $age -le 10 ] || { echo "the page is $age seconds old"; exit 1; }

  # What's renewed is a whole count, and not part of one.
  grep -Eq '<h1>(1 station|5,001 stations),' net/stereonet.html
  sleep 0.5
done

echo 'the count never ended'
exit 1
