"""What the scripts here share: the files in examples/, and the built program, $PROGRAM."""
import os
import subprocess
from pathlib import Path

PROJECT = Path(__file__).resolve().parent.parent
EXAMPLES = PROJECT / "examples"


def example(name):
    return (EXAMPLES / name).read_text(encoding="utf-8")


def turnaround(*arguments):
    """Runs the program, and returns how it ended and what it printed."""
    command = [os.environ["PROGRAM"], *arguments]
    return subprocess.run(command, capture_output=True, encoding="utf-8", timeout=60)


def output_of(*arguments):
    """Runs the program, which has to succeed, and returns what it printed."""
    outcome = turnaround(*arguments)
    assert outcome.returncode == 0, outcome.stderr
    return outcome.stdout
