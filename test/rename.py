#!/usr/bin/env python3
"""Renames someone among 200,000 records and 2,000 rules, and kills renames as they save."""
import os
import random
import subprocess
import time

KIN = os.environ["PROGRAM"]
PEOPLE, FACTS = 200_000, 2_000


def kin(*arguments):
    return subprocess.run([KIN, "db", *arguments], check=True, capture_output=True).stdout.decode()


def records(king):
    # Person n has the children 2n and 2n + 1, and the king is person 2.
    name = lambda number: king if number == 2 else f"p{number}"
    pairs = sorted((name(child // 2), name(child)) for child in range(2, PEOPLE + 2))
    return "parent,child\n" + "".join(f"{parent},{child}\n" for parent, child in pairs)


def rules(king):
    facts = "".join(f'knight("p{n + 3}", "{king}").  # "Al" and "Zo"\r\n' for n in range(FACTS - 1))
    return f'\ufeff{facts}heir(c) if parent("{king}", c).'


texts = {king: (records(king), rules(king)) for king in ["Al", "Zo"]}
for file, text in zip(["records.csv", "rules"], texts["Al"]):
    with open(file, "wb") as out:
        out.write(text.encode())
kin("load", "records.csv")
kin("rules", "rules")
assert kin("rename", "Al", "Zo") == "changed 3 records and 2,000 rules\n"
assert (kin("records"), kin("rules")) == texts["Zo"]

# Each kill comes a moment after a file has been replaced, and the next rename follows straight on.
rng, king, other = random.Random(1), "Zo", "Al"
for _ in range(12):
    watched = rng.choice(["db/rules.bin", "db/records.bin"])
    inode = os.stat(watched).st_ino
    with subprocess.Popen([KIN, "db", "rename", king, other], stdout=subprocess.DEVNULL) as process:
        while process.poll() is None and os.stat(watched).st_ino == inode:
            time.sleep(0.0002)
        process.kill()
    kept = (kin("records"), kin("rules"))
    if kept == texts[other]:
        king, other = other, king
    else:
        assert process.returncode != 0 and kept == texts[king], "a rename was lost, or half made"

assert kin("query", "heir(c)") == "p4\np5\n"
