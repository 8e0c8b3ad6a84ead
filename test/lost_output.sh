#!/bin/sh
# A report that can't be written isn't taken for a success.
. "$(dirname "$0")/helpers.sh"

if [ ! -c /dev/full ]; then
  echo "there's no /dev/full to write to" > "$SKIP_FILE"
  exit 0
fi

write_pipes
write_day

status=0
"$PROGRAM" day.csv pipes.csv --empty-load 30 > /dev/full 2> error || status=$?
expect "the exit code" "$status" 3
grep -q '^rigday: the output is incomplete' error || fail "the message was: $(cat error)"
