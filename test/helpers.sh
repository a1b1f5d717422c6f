# Shared by the scripts, which each run in an empty folder with the built program in $PROGRAM.

# start_watcher OUT [OPTION...]: watches the folder p until the script ends.
start_watcher() {
  out=$1
  shift
  "$PROGRAM" p --out "$out" "$@" > said 2> complained &
  watcher=$!
  trap 'kill -KILL $watcher 2> /dev/null || true' EXIT
}

# wait_for TEST...: waits up to 40 seconds, which is too soon for the periodic reread to help.
wait_for() {
  for _ in $(seq 400); do
    if "$@"; then return; fi
    sleep 0.1
  done
  echo "still not true: $*"
  tail -n 5 said complained
  exit 1
}

last_said() { [ "$(tail -n 1 said)" = "$1" ]; }

# Waits for the watcher's grids to equal a fresh count of the folder.
expect_recount() {
  "$PROGRAM" p --out recount --once > /dev/null
  wait_for cmp -s recount/grids.csv "$out/grids.csv"
}

expect_watcher_exit() {
  status=0
  wait $watcher || status=$?
  trap - EXIT
  [ $status = "$1" ] || { echo "expected exit code $1, but got $status"; exit 1; }
  grep -q "isn't being watched" "$out/stereonet.html"
}

# Makes the folder season, with 5,000 stations of 1,000 joints each.
write_season() {
  mkdir season
  awk 'BEGIN {
    for (line = 0; line < 1000; line++) text = text "joint " line % 361 " " line % 91 "\n"
    for (station = 0; station < 5000; station++) {
      file = "season/" station ".txt"
      printf "%s", text > file
      close(file)
    }
  }'
}
