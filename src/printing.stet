// Writes an invoice for people to read.
import unicode
import ./invoice { FlightBill, Invoice, Section }
import ./lines { Basis }
import ./money { Euro }

pub fn to_text(bill: Invoice) -> Text {
  heading = bill.heading
  var top: List<List<Text>> = [
    ["Invoice", heading.reference],
    ["Airline", heading.airline],
    ["Aircraft", heading.registration],
    ["Tariff", heading.tariff],
  ]

  var rows: List<List<Text>> = [["Charge", "Basis", "EUR"]]
  add_flight(edit rows, "Arrival", "from", bill.arrival)
  add_flight(edit rows, "Departure", "to", bill.departure)
  rows.push([])
  rows.push(["Total", "", euros(bill.total)])

  // The tables also replace any control characters in the names.
  unicode.format_table(top, []) + "\n" + unicode.format_table(rows, [:left, :left, :right])
}

fn add_flight(edit rows: List<List<Text>>, title: Str, direction: Str, flight: FlightBill) {
  rows.push([])
  rows.push([title, "{flight.number} {direction} {flight.airport}"])
  add_section(edit rows, flight.runway)
  rows.push(["  Subtotal", "", euros(flight.total)])
}

fn add_section(edit rows: List<List<Text>>, section: Section) {
  for line in section.charges {
    rows.push(["  {label(line.basis)}", explain(line.basis), euros(line.amount)])
  }
}

fn label(basis: Basis) -> Text {
  match basis {
    :weight(_) => "Weight"
  }
}

fn explain(basis: Basis) -> Text {
  match basis {
    :weight(weight) => {
      certified = "certified {weight.max_takeoff_kg.with_commas()} kg"
      "{weight.tonnes} t x {euros(weight.per_tonne)} ({certified})"
    }
  }
}

fn euros(amount: Euro) -> Text { amount.text().with_commas() }
