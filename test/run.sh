#!/bin/sh
# Runs the built program, $PROGRAM, on the example clinic.
set -eu

"$PROGRAM" "$(dirname "$0")/../examples/clinic.json" > out
grep -q '330 of 450 minutes' out
