#!/usr/bin/env python3
"""Times rules that are written plainly, in each order, against the same rules with a helper. The
dynasty has 30 generations, of 100 people each unless an argument gives another number."""
import hashlib
import itertools
import os
import resource
import subprocess
import sys

KIN = os.environ["PROGRAM"]
WIDTH = int(sys.argv[1]) if len(sys.argv) > 1 else 100
COMMON_RULES = """
ancestor(a, d) if parent(a, d).
ancestor(a, d) if parent(a, c) and ancestor(c, d).
hero("P29_0").
"""


def kin(*arguments):
    """Returns a hash of the output, which may be large."""
    digest = hashlib.sha256()
    with subprocess.Popen([KIN, "db", *arguments], stdout=subprocess.PIPE) as process:
        while piece := process.stdout.read(1 << 20):
            digest.update(piece)
    assert process.returncode == 0, arguments
    return digest.hexdigest()


def cpu_seconds():
    usage = resource.getrusage(resource.RUSAGE_CHILDREN)
    return usage.ru_utime + usage.ru_stime


def evaluate(rules, query):
    with open("rules", "w") as file:
        file.write(COMMON_RULES + rules)
    kin("rules", "rules")
    before = cpu_seconds()
    kin("run", "--restart")
    return cpu_seconds() - before, kin("query", query)


def compare(conclusion, conditions, with_helper):
    helper_seconds, expected = evaluate(with_helper, conclusion)
    for order in itertools.permutations(conditions):
        rule = f"{conclusion} if {' and '.join(order)}."
        seconds, answers = evaluate(rule, conclusion)
        report = f"{seconds:.1f} s, against {helper_seconds:.1f} s: {rule}"
        assert answers == expected and seconds <= 3 * helper_seconds, report
        print(report)


with open("records.csv", "w") as file:
    file.write("parent,child\n")
    for g, i in itertools.product(range(1, 30), range(WIDTH)):
        file.write(f"P{g - 1}_{i},P{g}_{i}\nP{g - 1}_{(i * 7 + g) % WIDTH},P{g}_{i}\n")
kin("load", "records.csv")

for anyone in ["_", "unused"]:
    compare(
        "inner(a, d)",
        ["ancestor(a, d)", f"ancestor(d, {anyone})"],
        "elder(d) if ancestor(d, _). inner(a, d) if ancestor(a, d) and elder(d).",
    )

compare(
    "relative(y)",
    ["hero(x)", "ancestor(a, x)", "ancestor(a, y)"],
    "forebear(a) if hero(x) and ancestor(a, x). relative(y) if forebear(a) and ancestor(a, y).",
)

peak = resource.getrusage(resource.RUSAGE_CHILDREN).ru_maxrss
peak_mb = peak >> (20 if sys.platform == "darwin" else 10)
assert peak_mb < 90, f"it took {peak_mb} MB"
