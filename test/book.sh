#!/bin/sh
# A whole day with thousands of entries from the driller's book uses them all, and drills nothing.
. "$(dirname "$0")/helpers.sh"

write_pipes
write_day

# There's an entry for every 10 seconds, latest first, and each is ahead of the bit.
awk 'BEGIN {
  for (t = 86390; t >= 0; t -= 10)
    printf "--hole-at=2027-01-08 %02d:%02d:%02d=%.1f\n", t / 3600, t / 60 % 60, t % 60, 2900 + t / 100
}' > book

# Each line of the book is one argument.
(
  IFS='
'
  "$PROGRAM" day.csv pipes.csv --empty-load 30 $(cat book) --csv runs > runs 2> error
) || fail "it exited with $?: $(cat error)"
[ ! -s error ] || fail "it warned: $(cat error)"
expect "the bit run's hole and drilling" "$(sed 1d runs | cut -d, -f4,5,7-10)" \
  '2900.00,3763.90,0.00,0.00,0,'
