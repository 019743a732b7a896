#!/usr/bin/env python3
"""Renames someone among 200,000 records and 2,000 rules, and kills renames as they save."""
import os
import random
import subprocess
import time

from harness import as_csv, command, kin, load, set_rules

PEOPLE, FACTS = 200_000, 2_000


def records(king):
    # Person n has the children 2n and 2n + 1, and the king is person 2.
    name = lambda number: king if number == 2 else f"p{number}"
    return sorted((name(child // 2), name(child)) for child in range(2, PEOPLE + 2))


def rules(king):
    facts = "".join(f'knight("p{n + 3}", "{king}").  # "Al" and "Zo"\r\n' for n in range(FACTS - 1))
    return f'\ufeff{facts}heir(c) if parent("{king}", c).'


texts = {king: (as_csv(records(king)), rules(king)) for king in ["Al", "Zo"]}
load(records("Al"))
set_rules(rules("Al"))
assert kin("rename", "Al", "Zo") == "changed 3 records and 2,000 rules\n"
assert (kin("records"), kin("rules")) == texts["Zo"]

# Each kill comes a moment after a file has been replaced, and the next rename follows straight on.
rng, king, other = random.Random(1), "Zo", "Al"
for _ in range(12):
    watched = rng.choice(["db/rules.bin", "db/records.bin"])
    inode = os.stat(watched).st_ino
    with subprocess.Popen(command("rename", king, other), stdout=subprocess.DEVNULL) as process:
        while process.poll() is None and os.stat(watched).st_ino == inode:
            time.sleep(0.0002)
        process.kill()
    kept = (kin("records"), kin("rules"))
    if kept == texts[other]:
        king, other = other, king
    else:
        assert process.returncode != 0 and kept == texts[king], "a rename was lost, or half made"

assert kin("query", "heir(c)") == "p4\np5\n"
