#!/bin/sh
# The examples in README.md run as they're shown.
set -eu
output="$PWD/output"
known="$PWD/known.txt"
cd "$(dirname "$0")/.."
status=0
"$PROGRAM" examples > "$output" || status=$?
test "$status" = 1
sed -n '/^```text$/,/^```$/p' README.md | sed '1d;$d' | diff - "$output"
"$PROGRAM" --list examples > "$known"
"$PROGRAM" --known "$known" examples > "$output"
echo 'No stale checks in 1 file (2 accepted).' | diff - "$output"
