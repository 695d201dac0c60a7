#!/usr/bin/env python3
"""Builds and releases another project, which reopens what the built program, $PROGRAM, wrote."""
import os
import subprocess
import tempfile
from pathlib import Path

READER = """\
import io
import json
import airport/turnaround { Invoice, Run }

fn reopen(what: Str, saved: [u8]) -> Text {
  match what {
    "invoice" => turnaround.to_text(json.decode_strict<Invoice>(saved))
    "run" => turnaround.run_to_text(json.decode_strict<Run>(saved))
    else => panic("the script asks for nothing else")
  }
}

// The input's first line says what the rest is.
fn main() -> u8 {
  input = io.read_stdin()
  (what, some(saved)) = input.cut('\\n') else panic("the script sends both")
  output = reopen(what.utf8_lossy(), saved) catch _ { "refused" }
  io.with_stdout(add => add(output))
  0
}
"""

library = Path(__file__).resolve().parent.parent
examples = {file.name: file.read_text() for file in (library / "examples").iterdir()}
caller = tempfile.TemporaryDirectory()


def stet(*arguments):
    subprocess.run(["stet", *arguments], cwd=caller.name, check=True)


def bill(tariff, visits, *options):
    Path("tariff.json").write_text(tariff)
    Path("visits.json").write_text(visits)
    command = [os.environ["PROGRAM"], "--json", *options, "tariff.json", "visits.json"]
    return subprocess.check_output(command, encoding="utf-8", timeout=60)


def reopen(what, saved):
    released = Path(caller.name, "out/main")
    return subprocess.check_output([released], input=f"{what}\n{saved}", encoding="utf-8", timeout=60)


stet("new", ".", "tool", "empty")
stet("add", library, "airport/turnaround")
Path(caller.name, "src/main.stet").write_text(READER)
stet("build")
stet("release")

assert reopen("invoice", examples["invoice.json"]) == examples["invoice.txt"]
assert reopen("invoice", examples["invoice.json"].replace("303.40", "303.41", 1)) == "refused"
assert reopen("run", bill(examples["tariff.json"], examples["visits.json"], "--run")) == examples["run.txt"]
