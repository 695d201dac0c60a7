import ./samples { sample_visit, scan, second_visit }
import ./visit { Routing }

// It lands `later` than the sample, and takes off 435 minutes after that.
fn visit_with(reference: Str, later: Duration, inbound: [Scan], outbound: [Scan]) -> Visit {
  Visit { ..second_visit(later, inbound, outbound), reference }
}

test "a bag that changes aircraft is a transfer that the departure pays for, whatever its scans say" {
  brought = visit_with("1", 0h, [scan(each(Routing.all))], [])
  taken = visit_with("2", 1h, [], [scan(each(Routing.all))])
  expect trace([brought, taken], 2880) == Traced {
    counts: [BagCounts { onward: 1 }, BagCounts { departing_transfer: 1 }],
    unmatched: [],
  }
}

test "flights that are exactly the window apart have one bag, and any further apart have two" {
  window = each(0, 1, 2880)
  (excess, first) =
    each((0us, BagCounts { departing_later: 1 }), (1us, BagCounts { departing_local: 1 }))
  visits = [
    visit_with("1", 0h, [], [scan(:local)]),
    visit_with("2", window * 1m + excess, [], [scan(:local)]),
  ]

  expect trace(visits, window).counts == [first, BagCounts { departing_local: 1 }]
  expect trace(visits, Int.max_value()).counts[0] == BagCounts { departing_later: 1 }
}

test "the window runs from the flight just before, and not from the bag's first" {
  visits = [0, 1, 2].map(n => visit_with("{n}", n * 1h, [], [scan(:local)]))
  expect trace(visits, 60).counts.map(counts => counts.departing_local) == [0, 0, 1]
}

test "a visit's own two flights have one bag, however short the window" {
  expect trace([visit_with("1", 0h, [scan(:local)], [scan(:local)])], 0).counts
    == [BagCounts { departing_transfer: 1 }]
}

test "a landing begins a new bag after a take-off, even one at the same time" {
  landing = visit_with("1", 435m + each(0m, 1m), [scan(:local)], [])
  takeoff = visit_with("2", 0h, [], [scan(:local)])
  expect trace([landing, takeoff], 2880).counts
    == [BagCounts { arriving_local: 1 }, BagCounts { departing_local: 1 }]
}

test "a bag that's offloaded from the aircraft that brought it is shown once on that invoice" {
  offloaded = visit_with("1", 0h, [scan(:local)], [scan(:local)])
  taken = visit_with("2", 1h, [], [scan(:local)])
  expect trace([offloaded, taken], 2880).counts
    == [BagCounts { departing_later: 1 }, BagCounts { departing_transfer: 1 }]
}

test "an arrival's bag is onward if its own departure has the tag as a new bag" {
  visits = [
    visit_with("1", 0h, [scan(:local)], [scan(:local)]),
    visit_with("2", -6h, [], [scan(:local)]),
    visit_with("3", 2h, [scan(:local)], []),
  ]

  expect trace(visits, 2880).counts[0] == BagCounts { onward: 1, departing_transfer: 1 }
}

test "a transfer that arrives twice and never leaves is unmatched once, on its last arrival" {
  visits = [visit_with("1", 0h, [scan(:transfer)], []), visit_with("2", 1h, [scan(:local)], [])]
  expect trace(visits, 2880) == Traced {
    counts: [BagCounts { onward: 1 }, BagCounts { onward: 1 }],
    unmatched: [UnmatchedBag { reference: "2", tag: "0000000007" }],
  }
}

test "a visit by itself has the bags that it has outside a run" (
  inbound: List<(Bool, Routing)>,
  outbound: List<(Bool, Routing)>,
) {
  var records = sample_visit()
  records.arrival.bag_scans = inbound.map(scan_of_either_end)
  records.departure.bag_scans = outbound.map(scan_of_either_end)
  expect trace([records], 0).counts
    == [bags.identify(records.arrival.bag_scans, records.departure.bag_scans).counts()]
}

fn scan_of_either_end(drawn: (Bool, Routing)) -> Scan {
  (is_lowest, routing) = drawn
  scan(routing, if is_lowest { "0000000000" } else { "9999999999" })
}
