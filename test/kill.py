#!/usr/bin/env python3
"""Kills the built program at random moments, and compares its answers with a plain search."""
import random
import subprocess

from harness import command, kin, load, run, set_rules

GENERATIONS, WIDTH = 40, 25


def completed_round():
    first_line = kin("status").splitlines()[0]
    return -1 if first_line == "not started" else int(first_line.split()[-1])


def descendants(children, person):
    found, waiting = set(), [person]
    while waiting:
        for child in children.get(waiting.pop(), set()) - found:
            found.add(child)
            waiting.append(child)
    return found


rng = random.Random(1)
children = {}
for generation in range(1, GENERATIONS):
    for place in range(WIDTH):
        for parent in rng.sample(range(WIDTH), 2):
            children.setdefault(f"g{generation - 1}p{parent}", set()).add(f"g{generation}p{place}")
children[min(children["g20p0"])].add("g20p0")  # A mistake: a child is their parent's parent.

load((parent, child) for parent in children for child in children[parent])
set_rules("up(a, d) if parent(a, d). up(a, d) if up(a, m) and parent(m, d).")

# Each try gets a little longer than the last, so that even a slow machine finishes.
kills, patience, reached = 0, 0.002, -1
while True:
    process = subprocess.Popen(
        command("--buffer", "2000", "run"), stdout=subprocess.DEVNULL, stderr=subprocess.DEVNULL
    )
    try:
        assert process.wait(patience * rng.uniform(0.5, 1.5)) == 0
        break
    except subprocess.TimeoutExpired:
        process.kill()
        process.wait()
    kills += 1
    patience *= 1.1
    before, reached = reached, completed_round()
    assert reached >= before, "a completed round was lost"
assert kills > 0

expected = sorted((a, d) for a in children for d in descendants(children, a))
answer = run("query", "up(a, d)")
assert answer.stdout == "".join(f"{a},{d}\n" for a, d in expected)
looped = ", ".join(a for a, d in expected if a == d)
assert answer.stderr == f"kin: warning: {looped} are their own ancestors\n", answer.stderr
print(f"{len(expected)} facts are right after {kills} kills")
