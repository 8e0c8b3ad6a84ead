#!/bin/sh
# A whole day with many bad readings gives the same report as one with blanks in their place.
. "$(dirname "$0")/helpers.sh"

write_pipes
write_day

# Of every ten rows, one has a leap in height and another a hook load of 0.
spoil() {
  awk -F, -v OFS=, -v height="$1" -v load="$2" '
    NR % 10 == 4 { $3 = height }
    NR % 10 == 8 { $2 = load }
    { print }' day.csv | "$PROGRAM" - pipes.csv --empty-load 30
}

spoil 80 0 > faulty || fail "the day with bad readings exited with $?"
spoil '' '' > blank || fail "the day with blanks exited with $?"
cmp blank faulty || fail "the bad readings gave another report than blanks do"
expect "the summary" "$(sed -n 's/^Readings  *//p' faulty)" '691201 used, 172800 skipped'
