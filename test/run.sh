#!/bin/sh
# Runs the built program, $PROGRAM, on the example. It starts in an empty folder.
set -eu
example="$(dirname "$0")/../example"

# 260,000 at 3.85, 0.92 and 6.275 mills, 285,000 at 0.41, 0.68 and 4.1 mills, and $85.
"$PROGRAM" check "$example" > bills
grep -qxF 'Millbrook Riverside, Typical house: $4,435.85' bills
