#!/usr/bin/env python3
"""Kills the built program at random moments, and compares its answers with a plain search."""
import os
import random
import subprocess

KIN = os.environ["PROGRAM"]
GENERATIONS, WIDTH = 40, 25


def kin(*arguments):
    return subprocess.run([KIN, "db", *arguments], check=True, capture_output=True, text=True)


def completed_round():
    first_line = kin("status").stdout.splitlines()[0]
    return -1 if first_line == "not started" else int(first_line.split()[-1])


def descendants(children, person):
    found, waiting = set(), [person]
    while waiting:
        for child in children.get(waiting.pop(), set()) - found:
            found.add(child)
            waiting.append(child)
    return found


rng = random.Random(1)
children = {}
for generation in range(1, GENERATIONS):
    for place in range(WIDTH):
        for parent in rng.sample(range(WIDTH), 2):
            children.setdefault(f"g{generation - 1}p{parent}", set()).add(f"g{generation}p{place}")
children[min(children["g20p0"])].add("g20p0")  # A mistake: a child is their parent's parent.

with open("records.csv", "w") as file:
    file.write("parent,child\n")
    file.writelines(f"{parent},{child}\n" for parent in children for child in children[parent])
with open("rules", "w") as file:
    file.write("up(a, d) if parent(a, d). up(a, d) if up(a, m) and parent(m, d).")
kin("load", "records.csv")
kin("rules", "rules")

# Each try gets a little longer than the last, so that even a slow machine finishes.
kills, patience, reached = 0, 0.002, -1
while True:
    process = subprocess.Popen(
        [KIN, "db", "--buffer", "2000", "run"], stdout=subprocess.DEVNULL, stderr=subprocess.DEVNULL
    )
    try:
        assert process.wait(patience * rng.uniform(0.5, 1.5)) == 0
        break
    except subprocess.TimeoutExpired:
        process.kill()
        process.wait()
    kills += 1
    patience *= 1.1
    before, reached = reached, completed_round()
    assert reached >= before, "a completed round was lost"
assert kills > 0

expected = sorted((a, d) for a in children for d in descendants(children, a))
answer = kin("query", "up(a, d)")
assert answer.stdout == "".join(f"{a},{d}\n" for a, d in expected)
looped = ", ".join(a for a, d in expected if a == d)
assert answer.stderr == f"kin: warning: {looped} are their own ancestors\n", answer.stderr
print(f"{len(expected)} facts are right after {kills} kills")
