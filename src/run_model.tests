// Compares a run with a slow, plain model of the rules for bags and rebates across visits. Tags and
// times are few, so that ties, shared tags and gaps of exactly the window are common.
import random
import ./billing
import ./invoice { Invoice, Section }
import ./money { Euro }
import ./runs { Run }
import ./samples { sample_tariff, sample_visit }
import ./tariff { RouteRebate, Tariff, VolumeTerms }
import ./visit { Routing, Scan, Stay, Visit }

type Tag = Int where 0 <= it <= 3
type Minutes = Int where 0 <= it <= 6
type Carrier = Int where 0 <= it <= 2
type Scans = List<(Tag, Routing)> where it.size <= 4

data Call { carrier: Carrier, lands: Minutes, lingers: Minutes, inbound: Scans, outbound: Scans }

type Calls = List<Call> where it.size <= 8

pub type Month { window: Minutes, calls: Calls }

// By character code, 10 comes before 8.
fn reference(call: Int) -> Text { "{8 + call}" }
fn spelled(tag: Int) -> Text { "00740{tag}0000" }

data Movement { call: Int, is_landing: Bool, minute: Int, says_transfer: Bool }

fn Movement.is_before(self, other: Movement) -> Bool {
  if @minute != other.minute { return @minute < other.minute }
  if @is_landing != other.is_landing { return other.is_landing }
  reference(@call) < reference(other.call)
}

fn Month.bags(self, tag: Tag) -> List<List<Movement>> {
  var flights = List<Movement>()
  for at, call in @calls {
    for is_landing in [true, false] {
      scans = if is_landing { call.inbound } else { call.outbound }
      minute = if is_landing { call.lands } else { call.lands + 1 + call.lingers }
      if scans.any(scan => scan.0 == tag) {
        flights.push(Movement {
          call: at,
          is_landing,
          minute,
          says_transfer: scans.has((tag, :transfer)),
        })
      }
    }
  }

  flights.sort_with((a, b) => a.is_before(b))
  var bags = List<List<Movement>>()
  for at, flight in flights {
    is_same = flights.get(at - 1) is some(before)
      and (before.call == flight.call or flight.minute - before.minute <= @window)
      and (before.is_landing or not flight.is_landing)
    if is_same { bags[bags.size - 1].push(flight) } else { bags.push([flight]) }
  }

  bags
}

data Expected {
  lines: List<(Int, Bool, Text)> = [],  // a call, whether it's the landing, and a bag's line
  unmatched: List<(Text, Text)> = [],
  payable: Int = 0,
}

fn Month.expected(self) -> Expected {
  var expected = Expected {}
  for tag in 0..=3 {
    for bag in @bags(tag) {
      leaves = bag.any(flight => not flight.is_landing)
      transfers =
        bag.any(flight => flight.says_transfer) or (leaves and bag.any(flight => flight.is_landing))
      last = bag[bag.size - 1]
      if transfers and last.is_landing {
        expected.unmatched.push((reference(last.call), spelled(tag)))
      }

      if leaves or not transfers { expected.payable += 1 }

      for flight in bag {
        if flight.is_landing
            and bag.any(other => other.call == flight.call and not other.is_landing) {
          continue
        }

        line = match (flight.is_landing, transfers, flight == last) {
          (true, true, _) => "onward"
          (_, _, false) => "later"
          (_, true, true) => "transfer"
          (_, false, true) => "local"
        }

        expected.lines.push((flight.call, flight.is_landing, line))
      }
    }
  }

  expected.unmatched.sort()
  expected
}

// The rest turns a Month into the library's input, and reads its output.

fn Month.to_tariff(self) -> Tariff {
  var prices = Tariff { ..sample_tariff(), bag_window_minutes: @window }
  prices.new_routes.push(RouteRebate { ..prices.new_routes[1], applies_to: :bags })
  prices.new_routes.push(RouteRebate { ..prices.new_routes[1], airport: "OSL" })
  prices
}

fn to_input(scans: Scans) -> List<Scan> {
  scans.map(((tag, routing)) => Scan { tag: spelled(tag), routing })
}

fn Month.to_visits(self) -> List<Visit> {
  sample = sample_visit()
  List.filled_by(@calls.size, at => {
    call = @calls[at]
    landing = sample.arrival.runway_time + call.lands * 1m
    takeoff = landing + (1 + call.lingers) * 1m
    var records = Visit {
      ..sample,
      reference: reference(at),
      airline: ["KL", "HV", "9W"][call.carrier],
    }

    records.aircraft.registration = "PH-{at}"
    records.arrival.runway_time = landing
    records.arrival.bag_scans = to_input(call.inbound)
    records.departure.runway_time = takeoff
    records.departure.bag_scans = to_input(call.outbound)
    records.stands = [Stay { stand: "D7", on_blocks: landing, off_blocks: takeoff }]
    records
  })
}

// A run for other tests to look at.
pub fn Month.run(self, volume_rebate: VolumeTerms?) -> Run {
  runs.bill(Tariff { ..@to_tariff(), volume_rebate }, @to_visits())
}

fn only_invoice(run: Run, records: Visit) -> Invoice {
  found = run.statements.flat_map(statement => {
    statement.invoices
      .filter(billed => billed.heading.reference == records.reference)
      .map(billed => (statement.airline, billed))
  })

  expect found.size == 1 and found[0].0 == records.airline
  found[0].1
}

// The line that each of a flight's bags is on.
fn lines_of(section: Section) -> List<Text> {
  section.charges.flat_map(line => match line.basis {
    :bags(items) => List<Text>.filled(items.count, items.routing.name)
    :onward_bags(onward) => List<Text>.filled(onward.count, "onward")
    :later_bags(later) => List<Text>.filled(later.count, "later")
    else => panic("that's no bag line")
  })
}

test "every flight's bags and the unmatched ones agree with a plain model" (month: Month) {
  visits = month.to_visits()
  run = runs.bill(month.to_tariff(), visits)
  var lines = List<(Int, Bool, Text)>()
  for at, records in visits {
    billed = only_invoice(run, records)
    for line in lines_of(billed.arrival.bags) { lines.push((at, true, line)) }
    for line in lines_of(billed.departure.bags) { lines.push((at, false, line)) }
  }

  expected = month.expected()
  expect lines.sorted() == expected.lines.sorted()
  expect lines.count(line => line.2 == "local" or line.2 == "transfer") == expected.payable
  expect run.unmatched_bags.map(bag => "{bag.reference} {bag.tag}")
    == expected.unmatched.map(bag => "{bag.0} {bag.1}")
}

test "the list's order changes nothing" (month: Month, seed: Int) {
  var shuffled = month.to_visits(), rng = random.new(seed)
  rng.shuffle(edit shuffled)
  expect runs.bill(month.to_tariff(), shuffled) == runs.bill(month.to_tariff(), month.to_visits())
}

test "a visit that shares no tag gets the invoice that it gets alone" (month: Month) {
  var visits = month.to_visits()
  if visits.is_empty() { return }

  for edit scan in visits[0].arrival.bag_scans { scan.tag = scan.tag[..9] + "1" }
  for edit scan in visits[0].departure.bag_scans { scan.tag = scan.tag[..9] + "1" }

  prices = month.to_tariff()
  expect only_invoice(runs.bill(prices, visits), visits[0]) == billing.bill(prices, visits[0])
}

type Threshold = Int where 0 <= it <= 3
type Hundreds = Int where 0 <= it <= 9

// Every other call leaves for Riga. KL's new route takes all of the rest's take-off charges.
fn Month.runway_cents_left(self, call: Int) -> Int {
  if @calls[call].carrier == 0 and call % 2 == 1 { 34_133 } else { 77_839 }
}

fn Month.takeoff(self, call: Int) -> (Int, Text) {
  (@calls[call].lands + 1 + @calls[call].lingers, reference(call))
}

fn Month.earlier_visits(self, call: Int) -> Int {
  var earlier = 0
  for at, other in @calls {
    if other.carrier == @calls[call].carrier and @takeoff(at) < @takeoff(call) { earlier += 1 }
  }

  earlier
}

test "each airline's volume rebate agrees with a plain model" (
  month: Month,
  after_visits: Threshold,
  hundreds: Hundreds,
) {
  var visits = month.to_visits()
  for at in 0..visits.size by 2 { visits[at].departure.airport = "RIX" }

  terms = VolumeTerms { after_visits, per_visit: Euro(hundreds * 100) }
  without = runs.bill(month.to_tariff(), visits)
  run = runs.bill(Tariff { ..month.to_tariff(), volume_rebate: terms }, visits)
  expect run.statements.size == without.statements.size
  for place, statement in run.statements {
    var earned = List<Int>()
    for at, records in visits {
      if records.airline == statement.airline and month.earlier_visits(at) >= after_visits {
        earned.push(min(hundreds * 10_000, month.runway_cents_left(at)))
      }
    }

    before = without.statements[place]
    expect statement.invoices == before.invoices
    expect statement.total.units == before.total.units - earned.sum()
    if earned.is_empty() {
      expect statement == before
    } else {
      expect statement.volume_rebate?.visits == earned.size
      expect statement.volume_rebate?.limited_visits
        == earned.count(cents => cents < hundreds * 10_000)
    }
  }
}
