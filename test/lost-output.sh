#!/bin/sh
# A report that can't be written must not look like a success.
set -eu

scratch=$(mktemp -d)
trap 'rm -rf "$scratch"' EXIT
cd "$scratch"

if [ ! -w /dev/full ]; then
  echo "there is no /dev/full to write to" > "$SKIP_FILE"
  exit 0
fi

echo '{"policy":{"nightly_capacity":1},"shows":[]}' > studio.json
echo 'date,event,who,units' > events.csv

status=0
"$PROGRAM" studio.json events.csv --on 2027-01-01 > /dev/full 2> errors || status=$?
test "$status" -eq 3
grep -q 'output was lost' errors
