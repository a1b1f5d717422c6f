#!/bin/sh
# What's remembered on a real disk, which says when a folder was made and soon reuses an inode.
set -eu
. "$(dirname "$0")/helpers.sh"

kept='1 station, 1 bedding pole, 0 joint poles, 1 file needs attention'
none='0 stations, 0 bedding poles, 0 joint poles, 1 file needs attention'

# expect_count PROJECT SUMMARY
expect_count() {
  "$PROGRAM" "$1" --out net --once > said 2> complained || true
  last_said "$2" || { echo "$1: expected $2"; cat said complained; exit 1; }
}

# Leaves p with a typo in a station whose readings are remembered.
remember_and_break() {
  rm -rf p q said
  mkdir p
  echo 'bedding 045 30' > p/a.txt
  start_watcher net
  wait_for last_said '1 station, 1 bedding pole, 0 joint poles'
  kill -KILL $watcher
  wait $watcher 2> /dev/null || true
  echo oops > p/a.txt
}

remember_and_break
ln -s p link
for spelling in p ./p/ "$PWD/p" net/../p link; do expect_count "$spelling" "$kept"; done

# Another folder gets nothing, though it may have the first one's inode.
rm -r p
mkdir q
echo oops > q/a.txt
expect_count q "$none"

# The rest needs a disk that says when a folder was made.
[ "$(stat -c %W q)" != 0 ] || exit 0

remember_and_break
mv p q
expect_count q "$kept"
mv q p
mkdir q
echo oops > q/a.txt
expect_count p "$kept"
mv p old
mv q p
expect_count p "$none"
