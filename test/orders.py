#!/usr/bin/env python3
"""Finds the heirs among 16,000 people of one house, by a rule that's written in each order."""
import itertools
import os
import resource
import subprocess

KIN = os.environ["PROGRAM"]
PEOPLE = 16_000


def kin(*arguments):
    return subprocess.run([KIN, "db", *arguments], check=True, stdout=subprocess.PIPE).stdout


def cpu_seconds():
    usage = resource.getrusage(resource.RUSAGE_CHILDREN)
    return usage.ru_utime + usage.ru_stime


# No file needs more, but a sort that pairs everyone up spills 8 MB at a time.
resource.setrlimit(resource.RLIMIT_FSIZE, (1 << 20, 1 << 20))

with open("records.csv", "w") as file:
    file.write("parent,child\n")
    file.writelines(f"P{(child - 1) // 2},P{child}\n" for child in range(1, PEOPLE))
kin("load", "records.csv")

for order in itertools.permutations(["house(p, h)", "house(c, h)", "parent(p, c)"]):
    with open("rules", "w") as file:
        file.write('house("P0", "Tudor"). house(c, h) if house(p, h) and parent(p, c).\n')
        file.write(f"heir(p, c) if {' and '.join(order)}.\n")
    kin("rules", "rules")
    before = cpu_seconds()
    assert int(kin("query", "heir(x, y)", "--count")) == PEOPLE - 1
    assert cpu_seconds() - before < 2, order
