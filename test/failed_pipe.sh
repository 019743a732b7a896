#!/bin/sh
# Checks that a real pipe whose first command has failed leaves the rules alone.
set -eu

rules=$(dirname "$0")/../examples/kinship.rules
"$PROGRAM" db rules "$rules" > /dev/null
"$PROGRAM" typo rules 2> /dev/null | "$PROGRAM" db rules /dev/stdin 2>&1 | grep -q 'is empty'
"$PROGRAM" db rules | cmp - "$rules"
