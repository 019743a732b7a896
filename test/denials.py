#!/usr/bin/env python3
"""Denies 31 million ancestor facts in a fraction of the memory that they'd take, and then goes
through a long chain of rules that each deny the next."""
import random

from harness import check_peak_memory, kin, load, set_rules

GENERATIONS, WIDTH, DEPTH = 30, 400, 300

rng = random.Random(1)
records = [
    (f"g{generation - 1}p{parent}", f"g{generation}p{place}")
    for generation in range(1, GENERATIONS)
    for place in range(WIDTH)
    for parent in rng.sample(range(WIDTH), 2)
]
load(records)

parents, children = {parent for parent, _ in records}, {child for _, child in records}
royal = {"g0p0"}
for parent, child in records:  # They are in the order of their generations.
    if parent in royal:
        royal.add(child)

set_rules(
    "ancestor(a, d) if parent(a, d).",
    "ancestor(a, d) if parent(a, c) and ancestor(c, d).",
    'commoner(x) if not ancestor("g0p0", x) and parent(_, x).',
    "founder(x) if parent(x, _) and not ancestor(_, x).",
    "childless(x) if not ancestor(x, _) and parent(_, x).",
)
assert int(kin("query", "--count", "ancestor(x, y)")) > 31_000_000
assert kin("query", "commoner(x)").split() == sorted(children - royal)
assert kin("query", "founder(x)").split() == sorted(parents - children)
assert kin("query", "childless(x)").split() == sorted(children - parents)

peak_mb = check_peak_memory(60)
print(f"31 million facts were denied in {peak_mb} MB")

set_rules(
    *(f"r{n}(x) if parent(_, x) and not r{n + 1}(x)." for n in range(DEPTH)),
    f'r{DEPTH}(x) if parent("g0p0", x).',
)
first_children = {child for parent, child in records if parent == "g0p0"}
assert kin("query", "r0(x)").split() == sorted(first_children)
assert kin("query", "r1(x)").split() == sorted(children - first_children)
