#!/usr/bin/env python3
"""Runs each command with a standard output that can't be written, on a store that has a loop."""
import os
import subprocess

from harness import as_csv, command, write

WARNING = "kin: warning: Ann is their own ancestor\n"
WARNING_COMMANDS = [
    "load records.csv",
    "add Ann Bo",
    "rename Bo Cy",
    "remove Ann Cy",
    "run",
    "query parent(x,y)",
]
OTHER_COMMANDS = ["rules rules", "rules", "records", "status", "loops"]


def print_to(stdout, line):
    return subprocess.run(command(*line.split()), stdout=stdout, stderr=subprocess.PIPE, text=True)


write("records.csv", as_csv([("Ann", "Ann")]))
write("rules", "up(a, d) if parent(a, d).")

with open("rules") as read_only:
    for line in WARNING_COMMANDS + OTHER_COMMANDS:
        outcome = print_to(read_only, line)
        assert outcome.returncode == 2 and "kin: standard output: " in outcome.stderr, outcome
        assert (WARNING in outcome.stderr) == (line in WARNING_COMMANDS), outcome

# A pipe that nobody reads ends the program at its first line, so the warning has to come before it.
reader, writer = os.pipe()
os.close(reader)
for line in WARNING_COMMANDS:
    outcome = print_to(writer, line)
    assert WARNING in outcome.stderr, outcome
