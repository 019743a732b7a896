#!/bin/sh
# Takes the built program, $PROGRAM, through the sessions in README.md. It runs in an empty folder.
set -eu

project=$(dirname "$0")/..
cp -R "$project/examples" .
kin() { "$PROGRAM" "$@"; }

sed -n '/^```console$/,/^```$/p' "$project/README.md" | grep -v '^```' > expected
grep '^\$ ' expected | while read -r _ command; do
  echo "\$ $command"
  eval "$command" 2>&1 || echo "(exit code $?)"
done > actual
test -s actual
diff expected actual

kin --help | grep -q usage

# A pipe whose first command has failed leaves the rules alone.
kin typo rules 2> /dev/null | kin saga rules /dev/stdin 2>&1 | grep -q 'is empty'
kin saga rules | cmp - examples/kinship.rules
