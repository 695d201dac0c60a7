#!/usr/bin/env python3
"""Bills months of 20,000 visits with 300 scans each, with the built program, $PROGRAM."""
import json
import random
from datetime import datetime, timedelta
from decimal import Decimal
from pathlib import Path

from program import EXAMPLES, example, turnaround

VISITS, SCANS_PER_FLIGHT = 20_000, 150
WITHOUT_BAGS, TRANSFER = Decimal("3268.44"), Decimal("3.20")

sample = example("visit.json")


def visit(n, later, registration, inbound, outbound):
    """The sample as JSON, `later` minutes on, for an airline that has no rebates."""
    records = json.loads(sample) | {"reference": f"{n:06}", "airline": f"H{n % 10}"}
    records["aircraft"]["registration"] = registration
    for part in [records["arrival"], records["departure"], *records["stands"]]:
        for field in part.keys() & {"runway_time", "on_blocks", "off_blocks"}:
            part[field] = (datetime.fromisoformat(part[field]) + timedelta(minutes=later)).isoformat()

    for flight, bags in ("arrival", inbound), ("departure", outbound):
        # The factor scatters the tags, and gives no two bags the same one.
        tags = (f"{bag * 2_654_435_761 % 10**10:010}" for bag in bags)
        records[flight]["bag_scans"] = [{"tag": tag, "routing": "transfer"} for tag in tags]

    return json.dumps(records)


def bill(nth_visit, *options, tariff=EXAMPLES / "tariff.json"):
    order = random.Random(1).sample(range(VISITS), VISITS)
    Path("visits.json").write_text("[" + ",".join(map(nth_visit, order)) + "]")
    return turnaround(*options, "--run", tariff, "visits.json")


def load(n):
    return range(n * SCANS_PER_FLIGHT, (n + 1) * SCANS_PER_FLIGHT)


# Each departure takes the bags that the next visit brought, so the first visit's never leave.
outcome = bill(lambda n: visit(n, 2 * n, f"PH-{n % 300}", load(n), load(n + 1)), "--json")
run = json.loads(outcome.stdout, parse_float=Decimal)
assert run["total"] == VISITS * (WITHOUT_BAGS + SCANS_PER_FLIGHT * TRANSFER)
assert [len(statement["invoices"]) for statement in run["statements"]] == [VISITS // 10] * 10
assert [bag["reference"] for bag in run["unmatched_bags"]] == ["000000"] * SCANS_PER_FLIGHT

# Each of the ten airlines has 2,000 visits, and earns a volume rebate on all but 100 of them.
terms = '"volume_rebate": {"after_visits": 100, "per_visit": 150.00},'
Path("busy.json").write_text(example("tariff.json").replace("{", "{" + terms, 1))
outcome = bill(lambda n: visit(n, 0, f"PH-{n}", [], []), tariff="busy.json")
assert outcome.stdout.count(" 1,900 visits x 150.00 ") == 10
assert outcome.stdout.endswith(f" {VISITS * WITHOUT_BAGS - 10 * 1900 * 150:,}\n")

# Comparing every pair would be slow in these two. First, the same bags are on every flight.
outcome = bill(lambda n: visit(n, 0, f"PH-{n}", load(0), load(0)))
assert outcome.stdout.endswith(f" {VISITS * WITHOUT_BAGS + SCANS_PER_FLIGHT * TRANSFER:,}\n")

# Then one aircraft is on every visit at once.
outcome = bill(lambda n: visit(n, 0, "PH-BXA", [], []))
assert (outcome.returncode, outcome.stdout) == (1, "")
assert [int(line.split()[2]) for line in outcome.stderr.splitlines()] == list(range(1, VISITS + 1))
