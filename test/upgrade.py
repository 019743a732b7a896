#!/usr/bin/env python3
"""Builds the program with edits that change what its progress means, and hands each a store that
the unedited one paused or finished. Simulated builds can't show that an edit makes a new one."""
import os
import pathlib
import shutil
import subprocess

PROJECT = pathlib.Path(__file__).resolve().parent.parent
EDITS = [
    ("join_order", "order.push(literal)", "order.push(literal)\n    left.reverse()"),
    ("syntax", "rule.body.push(", "rule.body.insert(0, "),
    ("people", "names.sort()", "names.sort()\n  names.reverse()"),
    ("runs", "crc.crc32c(place, ", "crc.crc32c(~place, "),
]


def build(name, module="main", old="", new=""):
    for folder in ["src", "saved"]:
        shutil.copytree(PROJECT / folder, f"{name}/{folder}")
    shutil.copy(PROJECT / "package.stet", name)
    source = pathlib.Path(f"{name}/src/{module}.stet")
    assert old in source.read_text(), f"{module}.stet has changed, so choose another edit"
    source.write_text(source.read_text().replace(old, new, 1))
    subprocess.run(["stet", "build", "src/main.stet", "--dev", "-o", "kin"], cwd=name, check=True)
    return os.path.abspath(f"{name}/kin")


def kin(program, *arguments):
    return subprocess.run([program, "db", *arguments], check=True, capture_output=True, text=True)


with open("records.csv", "w") as file:
    file.write("parent,child\nAl,Bo\nBo,Cy\nCy,Di\nXan,Cy\n")
with open("rules", "w") as file:
    file.write('house("Al", "Tudor"). house(c, h) if house(p, h) and parent(p, c).\n')
    file.write("heir(p, c) if house(p, h) and house(c, h) and parent(p, c).\n")
unedited = build("unedited")
kin(unedited, "load", "records.csv")
kin(unedited, "rules", "rules")

for edit in EDITS:
    edited = build(edit[0], *edit)
    for pause in [["--rounds", "1"], []]:
        kin(unedited, "run", "--restart", *pause)
        answer = kin(edited, "query", "heir(p, c)")
        assert sorted(answer.stdout.split()) == ["Al,Bo", "Bo,Cy", "Cy,Di"], answer
        assert answer.stderr == "kin: the program has changed, so evaluation starts over\n", answer

# The same code, built again, loses no progress.
kin(unedited, "run", "--rounds", "1")
assert kin(build("again"), "run").stdout.startswith("resuming after round 1\n")
