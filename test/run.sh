#!/bin/sh
# Tests the output and exit codes of the built program, $PROGRAM. It runs in an empty folder.
set -eu

# Runs a command, saves what it prints in the files out and err, and checks its exit code.
expect_exit() {
  expected_code=$1
  shift
  code=0
  "$@" > out 2> err || code=$?
  if [ "$code" != "$expected_code" ]; then
    echo "$*: expected exit code $expected_code, but got $code: $(cat err)"
    exit 1
  fi
}

expect_text() {
  grep -qF -- "$2" "$1" || { echo "expected '$2' in $1, but got: $(cat "$1")"; exit 1; }
}

printf 'heights 1-0-0\nstation 0 0-0-0 2-3-4\n' > boat
expect_exit 0 "$PROGRAM" check boat
expect_text out 698.5000
expect_text out "No suspects."

expect_exit 2 "$PROGRAM" check missing
expect_text err 'no such file or folder'

expect_exit 0 "$PROGRAM" --help
expect_text out usage

# A link to the table is still the table.
ln -s boat link
expect_exit 2 "$PROGRAM" check boat --csv link
expect_text err 'would overwrite the table'
ln boat twin
expect_exit 2 "$PROGRAM" check boat --csv twin
expect_text err 'would overwrite the table'

# The table is safe if it's piped in, and so is another one, even through a link.
cp boat raft
ln -s raft raft_link
for target in boat raft raft_link; do
  cat boat | expect_exit 2 "$PROGRAM" check /dev/stdin --csv "$target"
  expect_text err "hull: --csv would overwrite a file that isn't a metric table"
  [ ! -s out ]
  cmp boat raft
done

# A link to an earlier CSV or to a new file is followed, and stays a link.
"$PROGRAM" check boat --csv boat.csv > report
ln -s linked.csv csv_link
expect_exit 0 "$PROGRAM" check boat --csv csv_link
cmp linked.csv boat.csv
echo 'station,position,0.0000,stale' > linked.csv
expect_exit 0 "$PROGRAM" check boat --csv csv_link
cmp linked.csv boat.csv
[ -L csv_link ]

# A device or a pipe is written without being read.
expect_exit 0 "$PROGRAM" check boat --csv /dev/null
mkfifo pipe
timeout 60 cat pipe > piped &
expect_exit 0 timeout 60 "$PROGRAM" check boat --csv pipe
wait
cmp piped boat.csv

# A standard stream is added to, even if it goes to a file that has something else in it.
for stream in /dev/stdout /dev/fd/1 /proc/self/fd/1 /dev/stderr /dev/fd/2 /proc/self/fd/2; do
  [ -e "$stream" ] || continue
  cp boat log
  "$PROGRAM" check boat --csv "$stream" >> log 2>&1
  cat boat boat.csv report | cmp - log
done

# Accepting through a link changes the table itself, and keeps the link and the table's mode.
printf 'heights 1-0-0 2-0-0 3-0-0 4-0-0 5-0-0\nstation a 0-0-0 2-1-4 2-2-4 2-8-4 2-4-4 2-5-4\n' > skiff
chmod 640 skiff
{ cat skiff; echo 'accept a 3-0-0 2-8-4 2-3-4'; } > accepted
ln -s skiff shortcut
expect_exit 0 "$PROGRAM" accept shortcut a 3-0-0 2-3-4
cmp skiff accepted
[ -L shortcut ]
ls -l skiff > out
expect_text out -rw-r-----

# A table far larger than any real one: 1,000 stations by 100 heights, with one slip.
awk 'BEGIN {
  printf "heights"
  for (level = 0; level < 100; level++) printf " %d-0-0", level
  for (station = 0; station < 1000; station++) {
    printf "\nstation %d %d-0-0", station, station
    for (level = 0; level < 100; level++) {
      eighths = 3 * station + 8 * level + (station == 500 && level == 50 ? 10 * 96 : 0)
      printf " %d-%d-%d", eighths / 96, eighths / 8 % 12, eighths % 8
    }
  }
}' > ship
expect_exit 1 "$PROGRAM" check ship
expect_text out '1 suspect:'
expect_text out 'perhaps 19-9-4, with 19 copied as 29 in the feet'
expect_exit 0 "$PROGRAM" accept ship 500 50-0-0 19-9-4
expect_exit 0 "$PROGRAM" check ship --csv ship.csv
[ "$(wc -l < ship.csv)" -eq 1001 ]

# The same with 20 lines. The first is an edge, and has one slip.
awk 'BEGIN {
  for (row = 0; row < 40; row++) {
    printf "line l%d.%s", row / 2, row % 2 ? "half-width" : "height"
    for (station = 0; station < 1000; station++) printf " %d-6-0", row == 0 && station == 700 ? 8 : row
    print ""
  }
  print "edge along l0"
}' >> ship
expect_exit 1 "$PROGRAM" check ship
expect_text out '1 suspect:'
expect_text out 'station 700, l0.height: 8-6-0 makes a bump'
expect_text out 'station 700, height 99-0-0'
expect_exit 0 "$PROGRAM" accept ship 700 l0.height 0-6-0
expect_exit 0 "$PROGRAM" check ship --csv ship.csv
expect_text ship.csv ',l19.height,l19.half-width'

# The same with a new bump in the edge, and keep records for it and nearly all of the main table.
awk '$2 == "l0.height" { $303 = "0-9-0" } { print }' ship > kept_ship
expect_exit 1 "$PROGRAM" check kept_ship --csv before.csv
expect_text out 'station 300, height 99-0-0'
awk '$1 == "station" && $2 != 500 {
  for (level = 0; level < 100; level++) printf "keep %s %d-0-0 %s\n", $2, level, $(4 + level)
}' ship >> kept_ship
printf 'keep 500 50-0-0 19-9-4\nkeep 300 l0.height 0-9-0\n' >> kept_ship
expect_exit 0 "$PROGRAM" check kept_ship --csv after.csv
[ "$(tail -n 1 out)" = 'No suspects.' ]
cmp before.csv after.csv
expect_exit 2 "$PROGRAM" accept kept_ship 300 l0.height 0-6-0
expect_text err "isn't a suspect"

# One waterline of 70,000 stations. The first half has no curves, and the rest is 5,000 runs of six,
# each with a slip that gets three good values blamed.
awk 'BEGIN {
  split("0-0-6 0-11-1 0-4-7 1-6-1 1-4-0 0-11-0 -", run)
  print "heights 1-0-0"
  for (station = 0; station < 70000; station++) {
    value = station >= 35000 ? run[station % 7 + 1] : station % 3 == 1 ? "-" : "2-0-0"
    printf "station %d %d-0-0 %s\n", station, station, value
  }
}' > plank
expect_exit 1 "$PROGRAM" check plank
expect_text out '15,000 suspects:'
[ "$(grep -c 'or the mistake may be at' out)" -eq 15000 ]
expect_text out 'or the mistake may be at station 69995, height 1-0-0'
