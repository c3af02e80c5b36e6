#!/bin/sh
# Runs the built program, $PROGRAM, on the example clinic.
set -eu

"$PROGRAM" "$(dirname "$0")/../examples/clinic.json" > out
grep -q '^Use the new template' out
test "$(grep -c 'New patient' out)" = 4
test "$(grep -c 'Follow-up' out)" = 10
test "$(grep -c 'Refill' out)" = 6
