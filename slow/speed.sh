#!/bin/sh
# Runs test/speed.py with 400 people to a generation, which takes about seven minutes. Run it in an
# empty folder, with $PROGRAM set to the built program's whole path.
exec "$(dirname "$0")/../test/speed.py" 400
