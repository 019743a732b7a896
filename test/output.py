#!/usr/bin/env python3
"""Runs each command with a standard output that can't be written, on a store that has a loop."""
import os
import subprocess

KIN = os.environ["PROGRAM"]
WARNING = "kin: warning: Ann is their own ancestor\n"
WARNING_COMMANDS = [
    "load records.csv",
    "add Ann Bo",
    "rename Bo Cy",
    "remove Ann Cy",
    "run",
    "query parent(x,y)",
]
OTHER_COMMANDS = ["rules rules", "rules", "records", "status", "loops"]


def kin(command, stdout):
    arguments = [KIN, "db", *command.split()]
    return subprocess.run(arguments, stdout=stdout, stderr=subprocess.PIPE, text=True)


with open("records.csv", "w") as file:
    file.write("parent,child\nAnn,Ann\n")
with open("rules", "w") as file:
    file.write("up(a, d) if parent(a, d).")

with open("rules") as read_only:
    for command in WARNING_COMMANDS + OTHER_COMMANDS:
        outcome = kin(command, read_only)
        assert outcome.returncode == 2 and "kin: standard output: " in outcome.stderr, outcome
        assert (WARNING in outcome.stderr) == (command in WARNING_COMMANDS), outcome

# A pipe that nobody reads ends the program at its first line, so the warning has to come before it.
reader, writer = os.pipe()
os.close(reader)
for command in WARNING_COMMANDS:
    outcome = kin(command, writer)
    assert WARNING in outcome.stderr, outcome
