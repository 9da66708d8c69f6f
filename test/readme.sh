#!/bin/sh
# The example in README.md has to print the report that's shown there.
set -eu

block() { sed -n "/^\`\`\`$1\$/,/^\`\`\`\$/p" "$(dirname "$0")/../README.md" | sed '1d;$d'; }

mkdir tmp
ln -s "$PROGRAM" tmp/main
block sh > example.sh
block text > expected

code=0
sh example.sh > out || code=$?
[ "$code" = 1 ]
diff expected out
