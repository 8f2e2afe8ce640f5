#!/bin/sh
# Tries the built program, $PROGRAM. It runs in an empty folder.
set -eu

"$PROGRAM" 2027-03 > out
test "$(wc -l < out)" -eq 13
