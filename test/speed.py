#!/usr/bin/env python3
"""Times rules that are written plainly, in each order, against the same rules with a helper. The
dynasty has 30 generations, of 100 people each unless an argument gives another number."""
import hashlib
import itertools
import subprocess
import sys

from harness import check_peak_memory, command, cpu_seconds, kin, load, set_rules

WIDTH = int(sys.argv[1]) if len(sys.argv) > 1 else 100
COMMON_RULES = """
ancestor(a, d) if parent(a, d).
ancestor(a, d) if parent(a, c) and ancestor(c, d).
hero("P29_0").
"""


def hash_answers(query):
    """The answers may be too large to keep."""
    digest = hashlib.sha256()
    with subprocess.Popen(command("query", query), stdout=subprocess.PIPE) as process:
        while piece := process.stdout.read(1 << 20):
            digest.update(piece)
    assert process.returncode == 0, query
    return digest.hexdigest()


def evaluate(rules, query):
    set_rules(COMMON_RULES, rules)
    before = cpu_seconds()
    kin("run", "--restart")
    return cpu_seconds() - before, hash_answers(query)


def compare(conclusion, conditions, with_helper):
    helper_seconds, expected = evaluate(with_helper, conclusion)
    for order in itertools.permutations(conditions):
        rule = f"{conclusion} if {' and '.join(order)}."
        seconds, answers = evaluate(rule, conclusion)
        report = f"{seconds:.1f} s, against {helper_seconds:.1f} s: {rule}"
        assert answers == expected and seconds <= 3 * helper_seconds, report
        print(report)


load(
    (f"P{g - 1}_{parent}", f"P{g}_{i}")
    for g, i in itertools.product(range(1, 30), range(WIDTH))
    for parent in [i, (i * 7 + g) % WIDTH]
)

for anyone in ["_", "unused"]:
    compare(
        "inner(a, d)",
        ["ancestor(a, d)", f"ancestor(d, {anyone})"],
        "elder(d) if ancestor(d, _). inner(a, d) if ancestor(a, d) and elder(d).",
    )

compare(
    "relative(y)",
    ["hero(x)", "ancestor(a, x)", "ancestor(a, y)"],
    "forebear(a) if hero(x) and ancestor(a, x). relative(y) if forebear(a) and ancestor(a, y).",
)

check_peak_memory(90)
