#!/usr/bin/env python3
"""Derives 22 million facts, which take 180 MB on disk, in a fraction of that memory."""
import os
import resource
import subprocess
import sys

KIN = os.environ["PROGRAM"]
GENERATIONS = 13


def kin(*arguments):
    return subprocess.run([KIN, "db", *arguments], check=True, stdout=subprocess.PIPE).stdout


# Person n has the children 2n and 2n + 1.
with open("records.csv", "w") as file:
    file.write("parent,child\n")
    file.writelines(f"p{child // 2},p{child}\n" for child in range(2, 2**GENERATIONS))
with open("rules", "w") as file:
    file.write("peer(x, y) if parent(p, x) and parent(p, y).\n")
    file.write("peer(x, y) if parent(p, x) and parent(q, y) and peer(p, q).\n")
kin("load", "records.csv")
kin("rules", "rules")

# Everyone is a peer of their whole generation.
expected = sum(4**generation for generation in range(1, GENERATIONS))
assert int(kin("query", "--count", "peer(x, y)")) == expected

# Someone who is slow to read the answers doesn't hold up a change, and the change doesn't reach them.
with subprocess.Popen([KIN, "db", "query", "peer(x, y)"], stdout=subprocess.PIPE) as query:
    lines = query.stdout.read(1 << 16).count(b"\n")
    kin("remove", "p1", "p2")
    kin("run", "--rounds", "1")
    lines += sum(piece.count(b"\n") for piece in iter(lambda: query.stdout.read(1 << 20), b""))
assert query.returncode == 0 and lines == expected

peak = resource.getrusage(resource.RUSAGE_CHILDREN).ru_maxrss
peak_mb = peak >> (20 if sys.platform == "darwin" else 10)
assert peak_mb < 90, f"it took {peak_mb} MB"
print(f"{expected} facts in {peak_mb} MB")
