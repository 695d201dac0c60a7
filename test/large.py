#!/usr/bin/env python3
"""Bills a visit far larger than any real one with the built program, $PROGRAM."""
import json
import os
import subprocess
from datetime import datetime, timedelta
from decimal import Decimal
from pathlib import Path

BAGS, SCANS_PER_BAG, STANDS = 200_000, 5, 5000

examples = Path(__file__).parent.parent / "examples"
visit = json.loads((examples / "visit.json").read_text())
landing = datetime.fromisoformat(visit["arrival"]["runway_time"])


def after(minutes):
    return (landing + timedelta(minutes=minutes)).isoformat()


visit["arrival"]["bag_scans"] = []
visit["departure"]["bag_scans"] = [
    {"tag": f"{bag:010}", "routing": "transfer"} for _ in range(SCANS_PER_BAG) for bag in range(BAGS)
]

# The aircraft is towed every hour, so no single stay outlasts the free time.
visit["stands"] = [
    {"stand": f"R{n}", "on_blocks": after(n * 60), "off_blocks": after(n * 60 + 50)}
    for n in range(STANDS)
]
visit["departure"]["runway_time"] = after(STANDS * 60)
Path("visit.json").write_text(json.dumps(visit))

command = [os.environ["PROGRAM"], "--json", examples / "tariff.json", "visit.json"]
invoice = json.loads(subprocess.check_output(command, timeout=60), parse_float=Decimal)

assert invoice["departure"]["bags"]["total"] == BAGS * Decimal("3.20")
assert invoice["parking"]["total"] == (STANDS - 6) * 74 * Decimal("0.35")
