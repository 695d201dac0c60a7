#!/bin/sh
# Adds the library to a project of its own, as a billing system would, and uses it from there.
set -eu
library=$(cd "$(dirname "$0")/.." && pwd)
caller=$(mktemp -d)
trap 'rm -rf "$caller"' EXIT

cd "$caller"
stet new . tool empty
stet add "$library" airport/turnaround
cp "$library"/examples/* src/

cat > src/main.tests <<'END'
import json
import airport/turnaround { Tariff, Visit }

const tariff_json: Str = embed "tariff.json"
const visit_json: Str = embed "visit.json"
const invoice_text: Str = embed "invoice.txt"

test "the example is billed as the command bills it" {
  prices = json.decode_strict<Tariff>(tariff_json)
  records = json.decode_strict<Visit>(visit_json)
  expect turnaround.to_text(turnaround.bill(prices, records)) == invoice_text
}
END

stet test src
