#!/usr/bin/env python3
"""Builds the program with edits that change what its progress means, and hands each a store that
the unedited one paused or finished. Simulated builds can't show that an edit makes a new one."""
import os
import pathlib
import shutil
import subprocess

from harness import kin, load, run, set_rules

PROJECT = pathlib.Path(__file__).resolve().parent.parent
EDITS = [
    ("join_order", "order.push(literal)", "order.push(literal)\n    left.reverse()"),
    ("syntax", "rule.body.push(", "rule.body.insert(0, "),
    ("people", "names.sort()", "names.sort()\n  names.reverse()"),
    ("runs", "crc.crc32c(place, ", "crc.crc32c(~place, "),
]


def build(name, module="main", old="", new=""):
    for folder in ["src", "saved"]:
        shutil.copytree(PROJECT / folder, f"{name}/{folder}")
    shutil.copy(PROJECT / "package.stet", name)
    source = pathlib.Path(f"{name}/src/{module}.stet")
    assert old in source.read_text(), f"{module}.stet has changed, so choose another edit"
    source.write_text(source.read_text().replace(old, new, 1))
    subprocess.run(["stet", "build", "src/main.stet", "--dev", "-o", "kin"], cwd=name, check=True)
    return os.path.abspath(f"{name}/kin")


unedited = build("unedited")
load([("Al", "Bo"), ("Bo", "Cy"), ("Cy", "Di"), ("Xan", "Cy")], program=unedited)
set_rules(
    'house("Al", "Tudor"). house(c, h) if house(p, h) and parent(p, c).',
    "heir(p, c) if house(p, h) and house(c, h) and parent(p, c).",
    program=unedited,
)

for edit in EDITS:
    edited = build(edit[0], *edit)
    for pause in [["--rounds", "1"], []]:
        kin("run", "--restart", *pause, program=unedited)
        answer = run("query", "heir(p, c)", program=edited)
        assert sorted(answer.stdout.split()) == ["Al,Bo", "Bo,Cy", "Cy,Di"], answer
        assert answer.stderr == "kin: the program has changed, so evaluation starts over\n", answer

# The same code, built again, loses no progress.
kin("run", "--rounds", "1", program=unedited)
assert kin("run", program=build("again")).startswith("resuming after round 1\n")
