"""What the scripts here share. Each starts in an empty folder, and keeps its store in db."""
import os
import resource
import subprocess
import sys

PROGRAM = os.environ["PROGRAM"]


def command(*arguments, program=PROGRAM):
    return [program, "db", *arguments]


def run(*arguments, program=PROGRAM):
    """Runs a command that has to succeed. Its line endings are left just as it printed them."""
    outcome = subprocess.run(command(*arguments, program=program), capture_output=True)
    outcome.stdout, outcome.stderr = outcome.stdout.decode(), outcome.stderr.decode()
    assert outcome.returncode == 0, outcome
    return outcome


def kin(*arguments, program=PROGRAM):
    """Runs a command that has to succeed, and returns its standard output."""
    return run(*arguments, program=program).stdout


def write(path, text):
    with open(path, "w", encoding="utf-8", newline="") as file:
        file.write(text)


def as_csv(records):
    return "parent,child\n" + "".join(f"{parent},{child}\n" for parent, child in records)


def load(records, program=PROGRAM):
    write("records.csv", as_csv(records))
    kin("load", "records.csv", program=program)


def set_rules(*lines, program=PROGRAM):
    write("rules", "\n".join(lines))
    kin("rules", "rules", program=program)


def cpu_seconds():
    """The time that all the commands so far have taken."""
    usage = resource.getrusage(resource.RUSAGE_CHILDREN)
    return usage.ru_utime + usage.ru_stime


def check_peak_memory(limit_mb):
    """Checks that every command so far has stayed under the limit, and returns the most in MB."""
    peak = resource.getrusage(resource.RUSAGE_CHILDREN).ru_maxrss
    peak_mb = peak >> (20 if sys.platform == "darwin" else 10)
    assert peak_mb < limit_mb, f"it took {peak_mb} MB"
    return peak_mb
