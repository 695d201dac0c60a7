#!/bin/sh
# Adds the library to a project of its own, as a billing system would, and uses it from there.
set -eu
library=$(cd "$(dirname "$0")/.." && pwd)
caller=$(mktemp -d)
trap 'rm -rf "$caller"' EXIT

cd "$caller"
stet new . tool empty
stet add "$library" airport/turnaround
cp "$library"/examples/* src/

cat > src/main.tests <<'END'
import json
import time
import airport/turnaround {
  Aircraft, Contradiction, Fault, Flight, FlightRates, Invoice, NoiseClass, NoiseFigures,
  NoisePoint, NoiseTariff, ParkingRates, PassengerCounts, Refused, RouteRebate, RouteRebates, Run,
  Scan, Stay, Tariff, TooLarge, UnmatchedBag, Visit, VolumeRebate, VolumeTerms,
}

const tariff_json: Str = embed "tariff.json"
const visit_json: Str = embed "visit.json"
const invoice_text: Str = embed "invoice.txt"
const invoice_json: Str = embed "invoice.json"
const visits_json: Str = embed "visits.json"
const run_text: Str = embed "run.txt"

test "the example is billed as the command bills it" {
  prices = json.decode_strict<Tariff>(tariff_json)
  records = json.decode_strict<Visit>(visit_json)
  billed = turnaround.bill(prices, records)
  expect turnaround.to_text(billed) == invoice_text
  expect turnaround.to_json(billed) == invoice_json
  expect json.decode_strict<Invoice>(invoice_json) == billed
}

// These two build every kind of record in code.
fn small_tariff() -> Tariff {
  day = time.Date.of(2027, 4, 6) else panic("that's a date")
  rates = FlightRates { per_tonne: 1, local_passenger: 2, transfer_passenger: 3, local_bag: 4 }
  Tariff {
    name: "Small",
    noise: NoiseTariff {
      classes: [NoiseClass { name: "A", min_margin: none, percent: 50 }],
      default_class: "A",
    },
    arrival: rates,
    departure: FlightRates { ..rates, minimum_charge: 20 },
    transfer_bag: 5,
    parking: ParkingRates { free_minutes: 0, period_minutes: 60, per_tonne: 6 },
    new_routes: [RouteRebate {
      name: "New route",
      airline: "KL",
      airport: "TLL",
      first_day: day,
      last_day: day,
      applies_to: :runway,
      offer: :per_flight(7),
    }],
  }
}

fn small_visit() -> Visit {
  landing = time.parse("2027-04-06T08:00:00Z") else panic("that's a time")
  point = NoisePoint { level: 90, limit: 95 }
  arrival = Flight {
    number: "KL1",
    airport: "OSL",
    runway_time: landing,
    passengers: PassengerCounts { local: 1, transfer: 1 },
    bag_scans: [Scan { tag: "0074000001", routing: :transfer }],
  }

  Visit {
    reference: "1",
    airline: "KL",
    aircraft: Aircraft {
      registration: "PH-BXA",
      max_takeoff_kg: 10_000,
      noise: NoiseFigures { lateral: point, flyover: point, approach: point },
    },
    arrival,
    departure: Flight { ..arrival, number: "KL2", airport: "TLL", runway_time: landing + 1h },
    stands: [Stay { stand: "D7", on_blocks: landing, off_blocks: landing + 1h }],
  }
}

test "records can be built in code, and the amounts and their bases read" {
  billed = turnaround.bill(small_tariff(), small_visit())
  expect billed.heading.noise.margin == 15
  expect billed.arrival.runway_time == time.parse("2027-04-06T08:00:00Z")
  expect billed.departure.runway_time == time.parse("2027-04-06T09:00:00Z")
  expect billed.arrival.total == 15 + 5
  expect billed.departure.total == 20 - 7 + 5 + 5
  expect billed.total == 20 + 23 + 60

  runway = billed.departure.runway
  expect runway.charges.map(line => line.amount) == [10, 5, 5]
  expect runway.charges[0].basis is :weight(weight) and weight.tonnes == 10
  expect runway.rebates[0].basis is :rebate(rebate) and rebate.limit == 20
  expect billed.parking.charges[0].basis is :parking(parking) and parking.periods == 1
}

test "rebates can be checked for an overlap before they go in a tariff" {
  route = small_tariff().new_routes[0]
  expect RouteRebates.of([route]) is not none
  expect RouteRebates.of([route, route]) is none
}

test "the two kinds of refusal can be told apart" {
  no_stand = Visit { ..small_visit(), stands: [] }
  expect turnaround.bill(small_tariff(), no_stand) fails Contradiction.no_stand
  expect no_stand.contradiction() == :no_stand

  var slow = small_visit()
  slow.departure.runway_time += 2h
  expect turnaround.bill(small_tariff(), slow) fails Contradiction.taxi_out_too_long(120, 90)
  expect slow.contradiction() is none

  too_dear = Tariff { ..small_tariff(), transfer_bag: 92_233_720_368_547_758 }
  expect turnaround.bill(too_dear, small_visit()) fails TooLarge {}
}

test "a run is billed as the command bills it, and all of it can be read" {
  prices = json.decode_strict<Tariff>(tariff_json)
  run = turnaround.bill_run(prices, json.decode_strict<List<Visit>>(visits_json))
  expect turnaround.run_to_text(run) == run_text
  expect json.decode_strict<Run>(turnaround.run_to_json(run)) == run
  expect run.total == 5520.13
  expect run.unmatched_bags == [UnmatchedBag { reference: "2027-000412", tag: "0074310003" }]

  kl = run.statements[1]
  expect kl.airline == "KL" and kl.invoices[0].total == 2246.59
  expect [kl.runway, kl.passengers, kl.bags, kl.parking, kl.rebates, kl.total]
    == [778.39, 2464.15, 7.25, 25.90, -1029.10, 2246.59]
  expect kl.rows().map(row => "{row.reference} {row.registration} {row.takeoff_day} {row.total}")
    == ["2027-000412 PH-BXA 2027-04-06 2246.59"]
}

test "a volume rebate's terms can be set in code, and what it came to read" {
  terms = VolumeTerms { after_visits: 0, per_visit: 8 }
  run = turnaround.bill_run(Tariff { ..small_tariff(), volume_rebate: terms }, [small_visit()])
  rebate: VolumeRebate = run.statements[0].volume_rebate else panic("the visit earns it")
  expect rebate.visits == 1 and rebate.per_visit == 8 and rebate.amount == -8
  expect run.total == 103 - 8
  expect turnaround.bill_run(small_tariff(), [small_visit()]).statements[0].volume_rebate is none
}

test "a refused run lists the visits at fault" {
  visits = [small_visit(), Visit { ..small_visit(), stands: [] }]
  expect turnaround.bill_run(small_tariff(), visits) fails Refused {
    faults: [
      Fault { place: 1, reference: "1", reason: :same_reference(2) },
      Fault { place: 2, reference: "1", reason: :contradiction(:no_stand) },
    ],
  }
}
END

stet test src
