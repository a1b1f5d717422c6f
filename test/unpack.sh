#!/bin/sh
# Unpacked stations of one size and time, on a real disk, which soon reuses an inode.
set -eu
. "$(dirname "$0")/helpers.sh"

# unpack FILE LINE
unpack() {
  echo "$2" > "$1"
  touch -d '2027-01-06 18:00' "$1"
}

count() { "$PROGRAM" p --out net --once > said 2> complained || true; }

# expect_kept LINE: the second station has this line. Another script may take the inode that's
# freed, so it's tried a few times.
expect_kept() {
  for _ in 1 2 3 4 5; do
    rm -rf p net
    mkdir p
    unpack p/s01.txt 'bedding 010 30'
    count
    sleep 0.05
    sed -i 's/ 30/ 3o/' p/s01.txt
    unpack p/s02.txt "$1"
    count
    last_said '2 stations, 2 bedding poles, 0 joint poles, 1 file needs attention' ||
      { cat said; exit 1; }
  done
}

expect_kept 'bedding 020 30'

# Only a disk that says when a file was made can tell two stations that agree.
[ "$(stat -c %W p)" = 0 ] || expect_kept 'bedding 010 30'
