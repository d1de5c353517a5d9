#!/bin/sh
# The example in README.md prints what it says, and exits with 1.
set -eu
output="$PWD/output"
cd "$(dirname "$0")/.."
status=0
"$PROGRAM" examples > "$output" || status=$?
test "$status" = 1
sed -n '/^```text$/,/^```$/p' README.md | sed '1d;$d' | diff - "$output"
