// The files in examples/, for tests to start from.
import json
import time
import ./tariff { Tariff }
import ./visit { BagTag, Routing, Scan, Visit }

pub const tariff_json: Str = embed "../examples/tariff.json"
pub const visit_json: Str = embed "../examples/visit.json"
pub const invoice_text: Str = embed "../examples/invoice.txt"
pub const invoice_json: Str = embed "../examples/invoice.json"
pub const visits_json: Str = embed "../examples/visits.json"
pub const run_text: Str = embed "../examples/run.txt"

pub fn sample_tariff() -> Tariff { json.decode_strict<Tariff>(tariff_json) }
pub fn sample_visit() -> Visit { json.decode_strict<Visit>(visit_json) }

pub fn moment(text: Str) -> Moment { time.parse(text) else panic("that's a time") }

// The sample has no bag with the default tag.
pub fn scan(routing: Routing, tag: BagTag = "0000000007") -> Scan { Scan { tag, routing } }

// The sample, with every time moved.
pub fn sample_after(later: Duration) -> Visit {
  var records = sample_visit()
  records.arrival.runway_time += later
  records.departure.runway_time += later
  for edit stay in records.stands {
    stay.on_blocks += later
    stay.off_blocks += later
  }

  records
}

// A copy of the sample for another airline and aircraft, with every time moved and only these
// scans.
pub fn second_visit(later: Duration = 2h, inbound: [Scan] = [], outbound: [Scan] = []) -> Visit {
  var records = Visit { ..sample_after(later), reference: "2027-000413", airline: "HV" }
  records.aircraft.registration = "PH-HXA"
  records.arrival.bag_scans = inbound
  records.departure.bag_scans = outbound
  records
}

// KL visits on three days running, starting with the sample, and HV once. They're out of order.
pub fn busy_visits() -> List<Visit> {
  [again("2027-000415", 48h), second_visit(), sample_visit(), again("2027-000414", 24h)]
}

fn again(reference: Str, later: Duration) -> Visit {
  Visit { ..second_visit(later), reference, airline: "KL", aircraft: sample_visit().aircraft }
}
