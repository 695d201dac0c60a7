#!/usr/bin/env python3
"""Builds and releases another project, which reopens what the built program, $PROGRAM, wrote."""
import re
import subprocess
import tempfile
from itertools import product
from pathlib import Path

from program import PROJECT, example, output_of

READER = """\
import io
import json { Json }
import airport/turnaround { Invoice, Line, Run }

data EveryType is Json { FIELDS }

fn reopen(what: Str, saved: [u8]) -> Text {
  match what {
    "invoice" => turnaround.to_text(json.decode_strict<Invoice>(saved))
    "run" => turnaround.run_to_text(json.decode_strict<Run>(saved))
    "invoice as JSON" => turnaround.to_json(json.decode_strict<Invoice>(saved))
    "run as JSON" => turnaround.run_to_json(json.decode_strict<Run>(saved))
    "every type" => json.encode([json.decode_strict<EveryType>(saved), json.decode<EveryType>(saved)])
    "lines" => saved.split('\\n').map(line => verdict(line)).join("\\n")
    else => panic("the script asks for nothing else")
  }
}

fn verdict(line: [u8]) -> Text {
  _ = json.decode_strict<Line>(line) catch _ { return "refused" }
  "opened"
}

// The input's first line says what the rest is.
fn main() -> u8 {
  input = io.read_stdin()
  (what, some(saved)) = input.cut('\\n') else panic("the script sends both")
  output = reopen(what.utf8_lossy(), saved) catch _ { "refused" }
  io.with_stdout(add => add(output))
  0
}
"""

caller = tempfile.TemporaryDirectory()


def stet(*arguments):
    subprocess.run(["stet", *arguments], cwd=caller.name, check=True)


def bill(tariff, visits, *options):
    Path("tariff.json").write_text(tariff)
    Path("visits.json").write_text(visits)
    return output_of("--json", *options, "tariff.json", "visits.json")


def reopen(what, saved):
    released = Path(caller.name, "out/main")
    return subprocess.check_output([released], input=f"{what}\n{saved}", encoding="utf-8", timeout=60)


# A reader is only built for a type that's read, so the caller has a field of each that's exported.
types = re.findall(r"^pub type (\w+)", (PROJECT / "turnaround.stet").read_text(), re.MULTILINE)
without_json = {"Contradiction", "TooLarge", "Refused", "Fault", "Reason"}
fields = ", ".join(f"a_{name.lower()}: turnaround.{name}?" for name in types if name not in without_json)

stet("new", ".", "tool", "empty")
stet("add", PROJECT, "airport/turnaround")
Path(caller.name, "src/main.stet").write_text(READER.replace("FIELDS", fields))
stet("build")
stet("release")

assert reopen("invoice", example("invoice.json")) == example("invoice.txt")
assert reopen("invoice", example("invoice.json").replace("303.40", "303.41", 1)) == "refused"
assert reopen("run", bill(example("tariff.json"), example("visits.json"), "--run")) == example("run.txt")
assert reopen("every type", '{"a_count": 1}') == '[{"a_count":1},{"a_count":1}]'

LARGEST = 2**63 - 1


def euros(cents):
    return f"{'-' if cents < 0 else ''}{abs(cents) // 100}.{abs(cents) % 100:02}"


# What's written comes back the same, even where a step in checking it doesn't fit in 64 bits.
for changes in [
    {'"percent": 25': f'"per_passenger": {euros(LARGEST)}'},
    {"21.40": euros(10**16)},
    {"4.10": euros(10**16)},
    {'"minimum_tonnes": 20': f'"minimum_tonnes": {LARGEST}', "4.10": "0", "5.25": "0", "0.35": "0", "360": "0"},
    {"3.20": f'3.20, "volume_rebate": {{"after_visits": 0, "per_visit": {euros(LARGEST)}}}', '"HV"': '"KL"'},
    {"2027-04": "0000-04"},
    {"2027-04": "9999-04", ":00+": ":00.000001+"},
    {"PH-BXA": r'\u0000\t\u2011\ud83d\ude00\\\"{,'},
]:
    inputs = [example(name) for name in ("tariff.json", "visit.json", "visits.json")]
    for before, after in changes.items():
        assert any(before in text for text in inputs), before
        inputs = [text.replace(before, after) for text in inputs]

    tariff, visit, visits = inputs
    for what, saved in ("invoice", bill(tariff, visit)), ("run", bill(tariff, visits, "--run")):
        assert reopen(f"{what} as JSON", saved) == saved, changes


def bases(a, b, c, d):
    """Each kind of basis that these numbers make, with the cents that it comes to."""
    tonnes, percent = max(a, 1), min(a, 10_000)
    yield f'"weight", "max_takeoff_kg": 1, "tonnes": {tonnes}, "per_tonne": {euros(b)}', tonnes * b
    yield f'"minimum", "minimum": {euros(a)}, "charged": {euros(b)}', a - b
    for sign in 1, -1:
        noise = f'"noise", "class": "A", "percent": {euros(sign * a)}, "weight_charge": {euros(b)}'
        yield noise, sign * ((a * b + 5000) // 10_000)

    for kind in "passengers", "bags":
        yield f'"{kind}", "routing": "local", "count": {a}, "price": {euros(b)}', a * b

    for kind in "onward_bags", "later_bags":
        yield f'"{kind}", "count": {a}', 0

    parking = '"parking", "from": "2027-04-06T06:00:00Z", "until": "2027-04-06T07:00:00Z"'
    parking += ', "minutes": 60, "free_minutes": 0, "period_minutes": 1'
    yield f'{parking}, "periods": {b}, "tonnes": {tonnes}, "per_tonne": {euros(c)}', b * tonnes * c

    rebate = f'"rebate", "name": "R", "passengers": {{"local": {b}, "transfer": {c}}}'
    rebate += f', "charged": {euros(b)}, "limit": {euros(d)}'
    yield f'{rebate}, "offer": {{"percent": {euros(percent)}}}', -min((percent * b + 5000) // 10_000, d)
    yield f'{rebate}, "offer": {{"per_passenger": {euros(a)}}}', -min(a * (b + c), d)
    yield f'{rebate}, "offer": {{"per_flight": {euros(a)}}}', -min(a, d)


# A line opens just when its amount is exact, and not when it's wrapped, cut off or a cent out.
expected = {}
for numbers in product([0, 1, 16, 5000, 2**32, 2**62, LARGEST], repeat=4):
    for basis, exact in bases(*numbers):
        wrapped = (exact + 2**63) % 2**64 - 2**63
        for cents in exact, wrapped, wrapped - 1, wrapped + 1, 0, LARGEST, -LARGEST - 1:
            line = f'{{"basis": {{"type": {basis}}}, "amount": {euros(cents)}}}'
            expected[line] = "opened" if cents == exact == wrapped else "refused"

verdicts = reopen("lines", "\n".join(expected)).splitlines()
assert len(verdicts) == len(expected)
for line, verdict in zip(expected, verdicts):
    assert verdict == expected[line], line
