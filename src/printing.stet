// Writes an invoice or a run for people, or for other programs.
import json
import unicode
import ./dutch_time
import ./invoice { FlightBill, Invoice, Section }
import ./lines { Basis, Rebate }
import ./money { Euro, Percent }
import ./noise { Rating }
import ./runs { Run }
import ./statements { Statement }
import ./tracing { UnmatchedBag }
import ./volume { VolumeRebate }

pub fn to_json(bill: Invoice) -> Text { json.pretty(json.encode(bill)) + "\n" }

pub fn to_text(bill: Invoice) -> Text {
  heading = bill.heading
  top: List<List<Text>> = [
    ["Invoice", heading.reference],
    ["Airline", heading.airline],
    ["Aircraft", heading.registration],
    ["Noise", explain_rating(heading.noise)],
    ["Tariff", heading.tariff],
  ]

  var rows: List<List<Text>> = [["Charge", "Basis", "EUR"]]
  add_flight(edit rows, "Arrival", "from", "landed", bill.arrival)
  add_flight(edit rows, "Departure", "to", "took off", bill.departure)
  rows.push([])
  rows.push(["On the ground"])
  add_section(edit rows, bill.parking)
  rows.push([])
  rows.push(["Total", "", euros(bill.total)])

  // The tables also replace any control characters in the names.
  unicode.format_table(top, []) + "\n" + unicode.format_table(rows, [:left, :left, :right])
}

pub fn run_to_json(run: Run) -> Text { json.pretty(json.encode(run)) + "\n" }

pub fn run_to_text(run: Run) -> Text {
  var text = ""
  for statement in run.statements {
    text.add("Statement for {statement.airline}\n\n{summarize(statement)}\n")
    for bill in statement.invoices { text.add("{to_text(bill)}\n") }
  }

  text.add("{list_unmatched(run.unmatched_bags)}\nRun total  EUR {euros(run.total)}\n")
  text
}

fn summarize(statement: Statement) -> Text {
  var rows: List<List<Text>> = [["Reference", "Aircraft", "Take-off", "EUR"]]
  for row in statement.rows() {
    rows.push([row.reference, row.registration, "{row.takeoff_day}", euros(row.total)])
  }

  rows.push([])
  rows.push(["Runway", "", "", euros(statement.runway)])
  rows.push(["Passengers", "", "", euros(statement.passengers)])
  rows.push(["Bags", "", "", euros(statement.bags)])
  rows.push(["Parking", "", "", euros(statement.parking)])
  rows.push(["Rebates", "", "", euros(statement.rebates)])
  if statement.volume_rebate is some(rebate) {
    rows.push(["Volume rebate", "", explain_volume(rebate), euros(rebate.amount)])
  }

  rows.push(["Total", "", "", euros(statement.total)])
  unicode.format_table(rows, [:left, :left, :left, :right])
}

fn explain_volume(rebate: VolumeRebate) -> Text {
  offer = "{rebate.visits.with_noun("visit", "visits")} x {euros(rebate.per_visit)}"
  if rebate.limited_visits == 0 { return offer }

  limited = rebate.limited_visits.with_commas()
  "{offer}, with {limited} limited to the runway charges left ({euros(rebate.limited_to)} in all)"
}

fn list_unmatched(bags: [UnmatchedBag]) -> Text {
  if bags.is_empty() { return "No unmatched bags\n" }

  var rows: List<List<Text>> = [["Reference", "Tag"]]
  for bag in bags { rows.push([bag.reference, bag.tag]) }

  "Unmatched bags, billed to nobody\n\n" + unicode.format_table(rows, [])
}

fn explain_rating(rating: Rating) -> Text {
  margin = rating.margin else return "class {rating.class.name} (the default: no noise figures)"
  "class {rating.class.name} (cumulative margin {margin} EPNdB)"
}

fn add_flight(
  edit rows: List<List<Text>>,
  title: Str,
  direction: Str,
  verb: Str,
  flight: FlightBill,
) {
  rows.push([])
  rows.push([title, "{flight.number} {direction} {flight.airport}"])
  if flight.runway_time is some(moment) { rows.push(["", "{verb} {dutch_time.format(moment)}"]) }
  add_section(edit rows, flight.runway)
  add_section(edit rows, flight.passengers)
  add_section(edit rows, flight.bags)
  rows.push(["  Subtotal", "", euros(flight.total)])
}

fn add_section(edit rows: List<List<Text>>, section: Section) {
  for line in section.charges + section.rebates {
    rows.push(["  {label(line.basis)}", explain(line.basis), euros(line.amount)])
    if line.basis is :parking(parking) {
      rows.push(["", "parked {parking.minutes} min, first {parking.free_minutes} min free"])
      rows.push(["", "{dutch_time.format(parking.from)} to {dutch_time.format(parking.until)}"])
    }
  }
}

fn label(basis: Basis) -> Text {
  match basis {
    :weight(_) => "Weight"
    :noise(_) => "Noise"
    :minimum(_) => "Minimum"
    :passengers(_) => "Passengers"
    :bags(_) | :onward_bags(_) | :later_bags(_) => "Bags"
    :parking(_) => "Parking"
    :rebate(_) => "Rebate"
  }
}

fn explain(basis: Basis) -> Text {
  match basis {
    :weight(weight) => {
      certified = "certified {weight.max_takeoff_kg.with_commas()} kg"
      is_raised = weight.tonnes > weight.max_takeoff_kg.ceil_div(1000)
      note = if is_raised { "minimum weight; {certified}" } else { certified }
      "{weight.tonnes} t x {euros(weight.per_tonne)} ({note})"
    }
    :noise(noise) =>
      "class {noise.class}: {percentage(noise.percent)} of {euros(noise.weight_charge)}"
    :minimum(top_up) => "raises {euros(top_up.charged)} to {euros(top_up.minimum)}"
    :passengers(items) | :bags(items) => "{items.count} {items.routing.name} x {euros(items.price)}"
    :onward_bags(onward) => "{onward.count} transfer, billed to the onward flight"
    :later_bags(later) => "{later.count} billed to a later flight"
    :parking(parking) => {
      periods = "{parking.periods.with_noun("period", "periods")} of {parking.period_minutes} min"
      "{periods} x {parking.tonnes} t x {euros(parking.per_tonne)}"
    }
    :rebate(rebate) => "{rebate.name}: {explain_offer(rebate)}, at most {euros(rebate.limit)}"
  }
}

fn explain_offer(rebate: Rebate) -> Text {
  match rebate.offer {
    :percent(percent) => "{percentage(percent)} of {euros(rebate.charged)}"
    :per_passenger(price) => "{rebate.passengers.total()} passengers x {euros(price)}"
    :per_flight(price) => "{euros(price)} a flight"
  }
}

fn euros(amount: Euro) -> Text { amount.text().with_commas() }
fn percentage(percent: Percent) -> Text { "{percent.text().without_trailing_zeros()}%" }
