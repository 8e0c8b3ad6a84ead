#!/bin/sh
# A whole day with a bit run every minute, each with a list of its own that changes a pipe's length.
. "$(dirname "$0")/helpers.sh"

write_pipes
awk 'BEGIN {
  print "time,hook_load,hoist_height,rotation,pump_flow,bit_depth"
  for (tick = 0; tick < 864000; tick++) {
    t = tick / 10; s = t % 60; depth = s < 15 ? s / 2 : s < 30 ? (30 - s) / 2 : 0
    printf "2027-01-08 %02d:%02d:%04.1f,", int(t / 3600), int(t / 60) % 60, s
    printf "%d,%.2f,0,0,%.2f\n", (s < 40 ? 110 : 20), 9.5 + int(t / 60) % 2 / 10 - depth, depth
  }
}' > trips.csv
sed 's/,9.5$/,9.6/' pipes.csv > longer.csv
lists=$(awk 'BEGIN { for (i = 0; i < 720; i++) print "pipes.csv longer.csv" }')

"$PROGRAM" trips.csv $lists --empty-load 30 > report 2> error ||
  fail "it exited with $?: $(cat error)"
[ ! -s error ] || fail "it warned: $(cat error)"
expect "bit runs on longer.csv" "$(grep -c ' 0:00:40 .* 7.50 .* longer.csv$' report)" 720
expect "new lengths to check" "$(grep -c 'listed before as' report)" 1439
