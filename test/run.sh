#!/bin/sh
# Runs the built program, $PROGRAM, on a whole day of ten noisy readings a second.
set -eu

awk 'BEGIN { print "id,length"; for (i = 1; i <= 400; i++) print "J" i ",9.5" }' > pipes.csv

# Every half hour, the crew drills for 25 minutes, circulates for 2 and adds a pipe in 3.
# From noon, the recorded depth is a pipe short.
awk 'BEGIN {
  print "time,hook_load,hoist_height,rotation,pump_flow,bit_depth"
  for (tick = 0; tick <= 864000; tick++) {
    t = tick / 10; s = t % 1800; drilled = s < 1500 ? 9.5 * s / 1500 : 9.5
    height = s < 1650 ? 10.5 - drilled : s < 1669 ? 1 + (s - 1650) / 2 : 10.5
    depth = (300 + int(t / 1800) - (t >= 43200)) * 9.5 - 10.5 + drilled
    printf "2027-01-%02d %02d:%02d:%04.1f,", 8 + int(t / 86400), int(t / 3600) % 24, int(t / 60) % 60, t % 60
    printf "%.1f,%.3f,", (s < 1620 ? 110 : 20) + rand() * 4, height + (rand() - 0.5) / 50
    printf "%d,%d,%.2f\n", (s < 1500 ? 120 : 0), (s < 1620 ? 2000 : 0), depth
  }
}' > day.csv

table() { "$PROGRAM" day.csv pipes.csv --empty-load 30 --csv "$1" > "$1"; }

# The noise in the height is worth up to 3 seconds of drilling, at each end of a spell.
table activities
sed 1d activities | awk -F, '
  NR % 3 == 1 && !($4 == "drilling" && 1494 <= $3 && $3 <= 1506) { print; wrong = 1 }
  NR % 3 == 2 && $4 != "circulating" { print; wrong = 1 }
  NR % 3 == 0 && $4 != "adding pipe" { print; wrong = 1 }
  { tenths += int($3 * 10 + 0.5) }
  END { exit wrong || NR != 144 || tenths != 864000 }'

table connections
test "$(grep -c ',180,adding pipe,' connections)" = 48
tail -n 1 connections | grep -q ',348,J348$'

table disagreements
period=$(sed 1d disagreements | tr -d '"' | cut -d, -f1,2)
test "$period" = '2027-01-08 12:00:00,2027-01-09 00:00:00'

# Of every ten rows, one has a leap in height and another a hook load of 0.
spoil() {
  awk -F, -v OFS=, -v height="$1" -v load="$2" '
    NR % 10 == 4 { $3 = height }
    NR % 10 == 8 { $2 = load }
    { print }' day.csv | "$PROGRAM" - pipes.csv --empty-load 30
}
spoil 80 0 > faulty
spoil '' '' | cmp - faulty
grep -q ' 691201 used, 172800 skipped$' faulty

# The driller's book has an entry for every 10 seconds, latest first, and is always ahead of the bit.
awk 'BEGIN {
  for (t = 86390; t >= 0; t -= 10)
    printf "--hole-at=2027-01-08 %02d:%02d:%02d=%.1f\n", t / 3600, t / 60 % 60, t % 60, 2900 + t / 100
}' > book
(
  IFS='
'
  "$PROGRAM" day.csv pipes.csv --empty-load 30 $(cat book) --csv runs > runs 2> error
)
test ! -s error
test "$(sed 1d runs | cut -d, -f4,5,7-10)" = '2900.00,3763.90,0.00,0.00,0,'

# A report that can't be written isn't taken for a success.
if [ -c /dev/full ]; then
  status=0
  "$PROGRAM" day.csv pipes.csv --empty-load 30 > /dev/full 2> error || status=$?
  test "$status" = 3
  grep -q '^rigday: the output is incomplete' error
fi

# A whole day with a bit run every minute, each with a list of its own that changes a pipe's length.
awk 'BEGIN {
  print "time,hook_load,hoist_height,rotation,pump_flow,bit_depth"
  for (tick = 0; tick < 864000; tick++) {
    t = tick / 10; s = t % 60; depth = s < 15 ? s / 2 : s < 30 ? (30 - s) / 2 : 0
    printf "2027-01-08 %02d:%02d:%04.1f,", int(t / 3600), int(t / 60) % 60, s
    printf "%d,%.2f,0,0,%.2f\n", (s < 40 ? 110 : 20), 9.5 + int(t / 60) % 2 / 10 - depth, depth
  }
}' > trips.csv
sed 's/,9.5$/,9.6/' pipes.csv > longer.csv
lists=$(awk 'BEGIN { for (i = 0; i < 720; i++) print "pipes.csv longer.csv" }')
"$PROGRAM" trips.csv $lists --empty-load 30 > report 2> error
test ! -s error
test "$(grep -c ' 0:00:40 .* 7.50 .* longer.csv$' report)" = 720
test "$(grep -c 'listed before as' report)" = 1439
