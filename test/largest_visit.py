#!/usr/bin/env python3
"""Bills a visit under a tariff, both far larger than any real one, with the built program, $PROGRAM."""
import json
from datetime import datetime, timedelta
from decimal import Decimal
from pathlib import Path

from program import example, output_of

BAGS, SCANS_PER_BAG, STANDS, REBATES = 200_000, 5, 5000, 200_000

visit = json.loads(example("visit.json"))
landing = datetime.fromisoformat(visit["arrival"]["runway_time"])


def after(minutes):
    return (landing + timedelta(minutes=minutes)).isoformat()


visit["arrival"]["bag_scans"] = []
visit["departure"]["bag_scans"] = [
    {"tag": f"{bag:010}", "routing": "transfer"} for _ in range(SCANS_PER_BAG) for bag in range(BAGS)
]

# The aircraft is towed every hour, so no single stay outlasts the free time.
visit["stands"] = [
    {"stand": f"R{n}", "on_blocks": after(n * 60), "off_blocks": after(n * 60 + 50)}
    for n in range(STANDS)
]
visit["departure"]["runway_time"] = after(STANDS * 60)
Path("visit.json").write_text(json.dumps(visit))

# One rebate is listed again for each day, latest first, so the departure earns it once.
tariff = json.loads(example("tariff.json"))
days = [str(landing.date() + timedelta(days=n)) for n in reversed(range(REBATES))]
tariff["new_routes"] = [tariff["new_routes"][1] | {"first_day": day, "last_day": day} for day in days]
Path("tariff.json").write_text(json.dumps(tariff))

invoice = json.loads(output_of("--json", "tariff.json", "visit.json"), parse_float=Decimal)

assert invoice["departure"]["bags"]["total"] == BAGS * Decimal("3.20")
assert invoice["parking"]["total"] == (STANDS - 6) * 74 * Decimal("0.35")
assert len(invoice["departure"]["passengers"]["rebates"]) == 1
