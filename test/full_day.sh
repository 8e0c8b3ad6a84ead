#!/bin/sh
# A whole day of noisy readings gives the right log, connections and disagreement.
. "$(dirname "$0")/helpers.sh"

write_pipes
write_day

table() {
  "$PROGRAM" day.csv pipes.csv --empty-load 30 --csv "$1" > "$1" || fail "--csv $1 exited with $?"
}

# The noise in the height is worth up to 3 seconds of drilling, at each end of a spell.
table activities
sed 1d activities | awk -F, '
  NR % 3 == 1 && !($4 == "drilling" && 1494 <= $3 && $3 <= 1506) { print; wrong = 1 }
  NR % 3 == 2 && $4 != "circulating" { print; wrong = 1 }
  NR % 3 == 0 && $4 != "adding pipe" { print; wrong = 1 }
  { tenths += int($3 * 10 + 0.5) }
  END { exit wrong || NR != 144 || tenths != 864000 }' ||
  fail "the log isn't 48 rounds of drilling, circulating and adding pipe that fill the day"

table connections
expect "connections of 3 minutes" "$(grep -c ',180,adding pipe,' connections)" 48
expect "the last connection's count and pipe" "$(tail -n 1 connections | cut -d, -f6-)" 348,J348

table disagreements
period=$(sed 1d disagreements | tr -d '"' | cut -d, -f1,2)
expect "the disagreement" "$period" '2027-01-08 12:00:00,2027-01-09 00:00:00'
