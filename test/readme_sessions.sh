#!/bin/sh
# Takes the built program, $PROGRAM, through the sessions in README.md. It runs in an empty folder.
set -eu

project=$(dirname "$0")/..
cp -R "$project/examples" .
kin() { "$PROGRAM" "$@"; }

sed -n '/^```console$/,/^```$/p' "$project/README.md" | grep -v '^```' > expected
grep '^\$ ' expected | while read -r _ command; do
  echo "\$ $command"
  eval "$command" 2>&1 || echo "(exit code $?)"
done > actual
test -s actual
diff expected actual

kin --help | grep -q usage
