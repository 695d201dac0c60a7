#!/usr/bin/env python3
"""Gives the built program, $PROGRAM, files of over 1 GiB, both whole and broken."""
import atexit
import os
from pathlib import Path

from program import EXAMPLES, example, turnaround

visit = example("visit.json").encode()
RUN = ["--run", EXAMPLES / "tariff.json", "huge.json"]

# Writing the spaces is slow, so only what's before and after them changes between cases.
SPACES_START, SPACES = len(visit) + 1, 1_100_000_000
Path("huge.json").write_bytes(b" " * (SPACES_START + SPACES))
atexit.register(os.remove, "huge.json")


def bill(before, after, arguments=RUN):
    assert len(before) <= SPACES_START
    with open("huge.json", "r+b") as file:
        file.write(before.ljust(SPACES_START))
        file.seek(SPACES_START + SPACES)
        file.write(after)
        file.truncate()

    return turnaround(*arguments)


def expect_invalid(outcome, what="visits", reason="must be JSON in UTF-8, but is malformed or cut short"):
    refusal = (1, "", f"turnaround: invalid {what}: {reason}\n")
    assert (outcome.returncode, outcome.stdout, outcome.stderr) == refusal, outcome


assert bill(b"[" + visit, b"]").stdout.endswith("Run total  EUR 2,249.34\n")
expect_invalid(bill(b"[" + visit, b""))

# No other way of being broken is blamed on the size either, in any of the command's files.
expect_invalid(bill(b"[" + visit, b",]"))
expect_invalid(bill(b"[" + visit, b"]]"))
expect_invalid(bill(b"[" + visit.replace(b"PH-", b"PH\xad"), b"]"))
expect_invalid(bill(b"{", b"", [EXAMPLES / "tariff.json", "huge.json"]), "visit")
expect_invalid(bill(b"{", b"", ["huge.json", EXAMPLES / "visit.json"]), "tariff")

# A wrong value is still refused by name.
too_light = '"[0].aircraft.max_takeoff_kg": must be at least 600'
expect_invalid(bill(b"[" + visit.replace(b"73708", b"74"), b"]"), reason=too_light)
