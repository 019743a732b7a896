#!/usr/bin/env python3
"""Denies 31 million ancestor facts in a fraction of the memory that they'd take, and then goes
through a long chain of rules that each deny the next."""
import os
import random
import resource
import subprocess
import sys

KIN = os.environ["PROGRAM"]
GENERATIONS, WIDTH, DEPTH = 30, 400, 300


def kin(*arguments):
    return subprocess.run([KIN, "db", *arguments], check=True, capture_output=True, text=True).stdout


def set_rules(*rules):
    with open("rules", "w") as file:
        file.write("\n".join(rules))
    kin("rules", "rules")


rng = random.Random(1)
records = [
    (f"g{generation - 1}p{parent}", f"g{generation}p{place}")
    for generation in range(1, GENERATIONS)
    for place in range(WIDTH)
    for parent in rng.sample(range(WIDTH), 2)
]
with open("records.csv", "w") as file:
    file.write("parent,child\n")
    file.writelines(f"{parent},{child}\n" for parent, child in records)
kin("load", "records.csv")

parents, children = {parent for parent, _ in records}, {child for _, child in records}
royal = {"g0p0"}
for parent, child in records:  # They are in the order of their generations.
    if parent in royal:
        royal.add(child)

set_rules(
    "ancestor(a, d) if parent(a, d).",
    "ancestor(a, d) if parent(a, c) and ancestor(c, d).",
    'commoner(x) if not ancestor("g0p0", x) and parent(_, x).',
    "founder(x) if parent(x, _) and not ancestor(_, x).",
    "childless(x) if not ancestor(x, _) and parent(_, x).",
)
assert int(kin("query", "--count", "ancestor(x, y)")) > 31_000_000
assert kin("query", "commoner(x)").split() == sorted(children - royal)
assert kin("query", "founder(x)").split() == sorted(parents - children)
assert kin("query", "childless(x)").split() == sorted(children - parents)

peak = resource.getrusage(resource.RUSAGE_CHILDREN).ru_maxrss
peak_mb = peak >> (20 if sys.platform == "darwin" else 10)
assert peak_mb < 60, f"it took {peak_mb} MB"
print(f"31 million facts were denied in {peak_mb} MB")

set_rules(
    *(f"r{n}(x) if parent(_, x) and not r{n + 1}(x)." for n in range(DEPTH)),
    f'r{DEPTH}(x) if parent("g0p0", x).',
)
first_children = {child for parent, child in records if parent == "g0p0"}
assert kin("query", "r0(x)").split() == sorted(first_children)
assert kin("query", "r1(x)").split() == sorted(children - first_children)
