#!/usr/bin/env python3
"""Checks that no order of a rule's conditions is slow, by finding the heirs among 16,000 people of
one house with the rule written in each order."""
import itertools
import resource

from harness import cpu_seconds, kin, load, set_rules

PEOPLE = 16_000

# No file needs more, but a sort that pairs everyone up spills 8 MB at a time.
resource.setrlimit(resource.RLIMIT_FSIZE, (1 << 20, 1 << 20))

load((f"P{(child - 1) // 2}", f"P{child}") for child in range(1, PEOPLE))

for order in itertools.permutations(["house(p, h)", "house(c, h)", "parent(p, c)"]):
    set_rules(
        'house("P0", "Tudor"). house(c, h) if house(p, h) and parent(p, c).',
        f"heir(p, c) if {' and '.join(order)}.",
    )
    before = cpu_seconds()
    assert int(kin("query", "heir(x, y)", "--count")) == PEOPLE - 1
    assert cpu_seconds() - before < 2, order
