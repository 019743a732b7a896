#!/usr/bin/env python3
"""Derives and prints 22 million facts, which take 180 MB on disk, in a fraction of that memory. The
store is changed while they're printed."""
import subprocess

from harness import check_peak_memory, command, kin, load, set_rules

GENERATIONS = 13

# Person n has the children 2n and 2n + 1.
load((f"p{child // 2}", f"p{child}") for child in range(2, 2**GENERATIONS))
set_rules(
    "peer(x, y) if parent(p, x) and parent(p, y).",
    "peer(x, y) if parent(p, x) and parent(q, y) and peer(p, q).",
)

# Everyone is a peer of their whole generation.
expected = sum(4**generation for generation in range(1, GENERATIONS))
assert int(kin("query", "--count", "peer(x, y)")) == expected

# Someone who is slow to read the answers doesn't hold up a change, and the change doesn't reach them.
with subprocess.Popen(command("query", "peer(x, y)"), stdout=subprocess.PIPE) as query:
    lines = query.stdout.read(1 << 16).count(b"\n")
    kin("remove", "p1", "p2")
    kin("run", "--rounds", "1")
    lines += sum(piece.count(b"\n") for piece in iter(lambda: query.stdout.read(1 << 20), b""))
assert query.returncode == 0 and lines == expected

peak_mb = check_peak_memory(90)
print(f"{expected} facts in {peak_mb} MB")
