#!/bin/sh
# A report that can't be written mustn't look like one whose claims are all true.
set -eu

[ -w /dev/full ] || { echo "there's no /dev/full" > "$SKIP_FILE"; exit 0; }

echo '{"date": "2027-01-07", "products": []}' > catalog.json
for option in "" --json; do
  code=0
  "$PROGRAM" $option catalog.json > /dev/full 2> err || code=$?
  [ "$code" = 2 ]
  grep -qxF 'honest-labels: "standard output": the disk is full' err
done
