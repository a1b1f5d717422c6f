#!/bin/sh
# An edit among 20,000 stations in 50 domains shows in under a second, and leaves no trace.
set -eu
. "$(dirname "$0")/helpers.sh"

write_stations p 20000 "$(seq 10 59)" '
  for (line = 0; line < 10; line++) {
    print "bedding", (line % 2 ? 200 : 320) + int(rand() * 200) / 10, 35 + int(rand() * 20) > file
    print "joint", line % 3 * 60 + int(rand() * 300) / 10, 60 + int(rand() * 31) > file
  }'

start_watcher net --domains
wait_for last_said '20,000 stations, 200,000 bedding poles, 200,000 joint poles'

write_beds() {
  yes 'bedding 045 30' | head -n $1 > p/10/0.txt
  wait_for last_said "20,000 stations, 200,0$(($1 - 10)) bedding poles, 199,990 joint poles"
}

expect_quick_edits write_beds $(seq 20 29)

# A domain is renamed, another is merged away, and a 51st comes and goes.
mv p/11 p/renamed
mv p/12 p/13/
mkdir p/extra p/spare
mv p/14/4.txt p/extra/
mv p/15/5.txt p/spare/
wait_for grep -q 'over 50 domains' net/stereonet.html
mv p/spare/5.txt p/16/
wait_for grep -q '<h1>16: 401 stations' net/stereonet.html

"$PROGRAM" p --out recount --once --domains > printed
[ "$(grep -c '^  fold axis' printed)" = 51 ]
wait_for cmp -s recount/grids.csv net/grids.csv
for folder in net recount; do sed -n '/<main>/,$p' $folder/stereonet.html > $folder.nets; done
cmp net.nets recount.nets
[ "$(grep -c 'over 50 domains' complained)" = 1 ]

# At every node, the domains add up to the project.
awk -F, 'NR > 1 {
  beds = joints = 0
  for (column = 5; column < NF; column += 2) { beds += $column; joints += $(column + 1) }
  if (NF != 104 || beds != $3 || joints != $4) exit 1
}' net/grids.csv

# A domain's columns are those of a count of that folder alone.
"$PROGRAM" p/10 --out alone --once > /dev/null
tail -n +2 alone/grids.csv > alone.rows
tail -n +2 net/grids.csv | cut -d, -f1,2,5,6 | cmp - alone.rows

# A wide circle is as quick, and the page has the default circle's joint sets.
kill -TERM $watcher
expect_watcher_exit 143
rm said
start_watcher wide --domains --radius 30
wait_for last_said '20,000 stations, 200,019 bedding poles, 199,990 joint poles'
expect_quick_edits write_beds $(seq 20 29)
grep -o 'joint set [^<]*poles' printed > usual.sets
grep -o 'joint set [^<]*poles' wide/stereonet.html | cmp - usual.sets
