#!/bin/sh
# Takes the built program, $PROGRAM, through a session. It runs in an empty folder.
set -eu

printf 'parent,child\nAnn,Bo\nBo,Cy\n' > family.csv
"$PROGRAM" db load family.csv
"$PROGRAM" db records | diff family.csv -
"$PROGRAM" --help | grep -q usage
