import ./samples { sample_tariff, sample_visit, second_visit }
import ./spellings { Spelling, respell }

fn reasons(visits: [Visit], prices: Tariff = sample_tariff()) -> List<(Int, Reason)> {
  find(prices, visits).map(fault => (Int(fault.place), fault.reason))
}

fn registered(registration: Name, later: Duration) -> Visit {
  var records = second_visit(later)
  records.aircraft.registration = registration
  records
}

test "registrations match by their letters A to Z, in either case, and their digits" {
  same = registered(each("PH-BXA", "phbxa", " p-H  b--xA ", "PH_BXA", "PH-BXAä"), 2h)
  expect reasons([sample_visit(), same]) == [(1, :same_aircraft(2)), (2, :same_aircraft(1))]
}

test "a difference in those makes it another aircraft" {
  (one, other) =
    each(("PH-BXA", "PH-BXB"), ("PH-BXA", "PH-BAX"), ("N1", "N01"), ("PH-BXA", "PH-BXÄ"))
  first = Visit { ..registered(one, 0h), reference: "1" }
  expect reasons([first, registered(other, 0h)]).is_empty()
}

test "an aircraft may land just as it took off, but no sooner" {
  expect reasons([sample_visit(), registered("PH-BXA", 435m)]).is_empty()
  expect reasons([sample_visit(), registered("PH-BXA", 435m - 1us)]).size == 2
}

test "a reference is the same only if it's written exactly the same" {
  first = Visit { ..sample_visit(), reference: "A-1" }
  expect reasons([first, Visit { ..second_visit(), reference: "A-1" }])
    == [(1, :same_reference(2)), (2, :same_reference(1))]

  similar = Visit { ..second_visit(), reference: each("a-1", "A1", "A-1 ") }
  expect reasons([first, similar]).is_empty()
}

test "a visit's own fault is named first, and doesn't hide the other of its pair" {
  no_stand = Visit { ..sample_visit(), stands: [] }
  expect reasons([no_stand, sample_visit()])
    == [(1, :contradiction(:no_stand)), (2, :same_reference(1))]

  var crowded = registered("PH-BXA", 2h), dear = sample_tariff()
  crowded.arrival.passengers.local = 900
  dear.arrival.local_passenger = 1_000_000_000_000_000
  expect reasons([crowded, sample_visit()], dear) == [(1, :too_large), (2, :same_aircraft(1))]
}

type Digit = Int where 0 <= it <= 9

// Its times may tie or run backward. One without a reference gets its own.
data Sketch {
  reference: Digit?,
  is_other_aircraft: Bool,
  spelling: Spelling,
  landing: Digit,
  takeoff: Digit,
}

fn Sketch.to_visit(self, at: Int, take records: Visit) -> Visit {
  start = records.arrival.runway_time
  records.reference = "{@reference else (10 + at)}"
  records.aircraft.registration =
    respell(if @is_other_aircraft { "PH-HXA" } else { "PH-BXA" }, @spelling)
  records.arrival.runway_time = start + @landing * 1m
  records.departure.runway_time = start + @takeoff * 1m
  records.stands.truncate(1)
  records.stands[0].on_blocks = records.arrival.runway_time
  records.stands[0].off_blocks = records.departure.runway_time
  records
}

test "the faults are those that comparing every pair finds" (sketches: List<Sketch>) {
  sample = sample_visit()
  visits = List.filled_by(sketches.size, at => sketches[at].to_visit(at, sample))
  var found = find(sample_tariff(), visits).reversed()

  for at, one in sketches {
    var same_reference = List<Reason>(), same_aircraft = List<Reason>()
    for other_at, other in sketches {
      if other_at == at { continue }
      if one.reference is not none and one.reference == other.reference {
        same_reference.push(:same_reference(other_at + 1))
      }

      is_at_once = one.landing < other.takeoff and other.landing < one.takeoff
      if is_at_once and one.is_other_aircraft == other.is_other_aircraft {
        same_aircraft.push(:same_aircraft(other_at + 1))
      }
    }

    var allowed = if same_reference.is_empty() { same_aircraft } else { same_reference }
    if one.takeoff <= one.landing { allowed = [:contradiction(:departs_before_arrival)] }
    if allowed.is_empty() { continue }

    expect found.pop() is some(fault)
      and fault.place == at + 1
      and fault.reference == visits[at].reference
      and allowed.has(fault.reason)
  }

  expect found.is_empty()
}
