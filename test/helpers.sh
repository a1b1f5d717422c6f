# Shared by the scripts, which each run in an empty folder with the built program in $PROGRAM.

# start_watcher OUT [OPTION...]: watches the folder p until the script ends.
start_watcher() {
  out=$1
  shift
  "$PROGRAM" p --out "$out" "$@" > said 2> complained &
  watcher=$!
  trap 'kill -KILL $watcher 2> /dev/null || true' EXIT
}

# wait_for TEST...: waits up to 40 seconds, which is too soon for the periodic reread to help.
wait_for() {
  for _ in $(seq 400); do
    if "$@"; then return; fi
    sleep 0.1
  done
  echo "still not true: $*"
  tail -n 5 said complained
  exit 1
}

last_said() { [ "$(tail -n 1 said)" = "$1" ]; }

# Waits for the watcher's grids to equal a fresh count of the folder.
expect_recount() {
  "$PROGRAM" p --out recount --once > /dev/null
  wait_for cmp -s recount/grids.csv "$out/grids.csv"
}

expect_watcher_exit() {
  status=0
  wait $watcher || status=$?
  trap - EXIT
  [ $status = "$1" ] || { echo "expected exit code $1, but got $status"; exit 1; }
  grep -q "isn't being watched" "$out/stereonet.html"
}

# expect_quick_edits EDIT NUMBER...: runs `EDIT NUMBER` for each number, which makes an edit and
# waits for it to show. The quickest is judged, since other scripts share the machine.
expect_quick_edits() {
  edit=$1
  shift
  quickest=1000
  for number in "$@"; do
    began=$(date +%s%3N)
    "$edit" "$number"
    took=$(($(date +%s%3N) - began))
    echo "an edit took $took ms"
    if [ $took -lt $quickest ]; then quickest=$took; fi
  done
  [ $quickest -lt 1000 ]
}

# write_stations FOLDER COUNT AREAS CODE [SEED]: deals the stations 0.txt, 1.txt and so on among
# the subfolders AREAS, which may be ".". CODE is awk that prints one station to `file`.
write_stations() {
  for area in $3; do mkdir -p "$1/$area"; done
  awk -v top="$1" -v count="$2" -v names="$(echo $3)" -v seed="${5:-0}" 'BEGIN {
    srand(seed)
    area_count = split(names, areas)
    for (station = 0; station < count; station++) {
      file = top "/" areas[station % area_count + 1] "/" station ".txt"
      '"$4"'
      close(file)
    }
  }'
}

# Makes the folder season, with 5,000 stations of the same 1,000 joints.
write_season() {
  write_stations season 5000 . '
    if (station == 0) {
      for (line = 0; line < 1000; line++) text = text "joint " line % 361 " " line % 91 "\n"
    }
    printf "%s", text > file'
}
