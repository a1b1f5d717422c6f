#!/bin/sh
# A day's edits, with real files, real inotify and real signals.
set -eu
. "$(dirname "$0")/helpers.sh"

mkdir p
printf 'bedding 045 30\njoint 120/85\n' > p/a.txt
start_watcher p/net  # The output may be inside the project.
wait_for last_said '1 station, 1 bedding pole, 1 joint pole'
grep -qx '312,60,1,0' p/net/grids.csv

mkdir -p 'p/north/day 2'
echo 'joint 200 70' > "p/north/day 2/$(printf 'caf\351').txt"
echo 'bedding 050 35' >> p/a.txt
expect_recount
sed -i 's/120/130/' p/a.txt
expect_recount

# A typo keeps the earlier readings, even when the file is then moved to a brand-new folder.
cp p/net/grids.csv before
printf 'bedding 045 30\njoint 130 850\n' > p/a.txt
wait_for grep -qx 'a.txt:2: the dip must be a number from 0 to 90' complained
kill -STOP $watcher
mkdir p/done
mv p/a.txt p/done/
kill -CONT $watcher
wait_for grep -q 'done/a.txt:2: the dip' p/net/stereonet.html
cmp before p/net/grids.csv
echo 'joint 130 85' > p/done/a.txt
expect_recount

# So does a typo that's moved before the watcher has seen it, whether or not it's a new inode.
cp p/net/grids.csv before
cp p/done/a.txt good
kill -STOP $watcher
echo 'bedding 045 3o' > p/done/a.txt
mkdir p/x
mv p/done/a.txt p/x/
kill -CONT $watcher
wait_for grep -q 'x/a.txt:1: the dip' p/net/stereonet.html
cmp before p/net/grids.csv
kill -STOP $watcher
sed -i 's/045/o45/' p/x/a.txt
mv p/x p/y
mkdir p/y/z
mv p/y/a.txt p/y/z/
kill -CONT $watcher
wait_for grep -q 'y/z/a.txt:1: the strike' p/net/stereonet.html
cmp before p/net/grids.csv
rm -r p/y
mv good p/done/a.txt
expect_recount

# A writer that never closes its file, and a hard link, which is reported without any write.
exec 3> p/logger.txt
echo 'bedding 300 10' >&3
ln p/done/a.txt p/linked.txt
expect_recount
exec 3>&-

mv p/north outside
expect_recount
mv outside p/south
expect_recount
rm -r p/south
ln -s done p/south
expect_recount

kill -TERM $watcher
expect_watcher_exit 143

start_watcher net
expect_recount
rm -r p
expect_watcher_exit 2
