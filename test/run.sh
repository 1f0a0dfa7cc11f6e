#!/bin/sh
# Runs the built program, $PROGRAM, on the example.
set -eu
examples=$(cd "$(dirname "$0")/../examples" && pwd)
scratch=$(mktemp -d)
trap 'rm -r "$scratch"' EXIT
cd "$scratch"

"$PROGRAM" "$examples/scheme.json" "$examples/seaview.json" --on 2027-01-07 > report
diff "$examples/seaview.txt" report

code=0
"$PROGRAM" "$examples/scheme.json" "$examples/seaview.json" > /dev/full 2> error || code=$?
[ "$code" = 3 ] || { echo "expected exit code 3 for lost output, but got $code"; exit 1; }
