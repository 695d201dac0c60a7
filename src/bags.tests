import ./samples { scan }
import ./visit { Routing }

// Arriving local, onward, departing local and departing transfer.
fn counts(inbound: [Scan], outbound: [Scan]) -> [Int; 4] {
  bags = identify(inbound, outbound)
  [
    bags.arriving_local.size,
    bags.onward.size,
    bags.departing_local.size,
    bags.departing_transfer.size,
  ]
}

test "a bag counts once however often it's scanned" {
  times = each(1, 2, 50)
  expect counts(List.filled(times, scan(:local)), []) == [1, 0, 0, 0]
  expect counts(List.filled(times, scan(:transfer)), []) == [0, 1, 0, 0]
  expect counts([], List.filled(times, scan(:local))) == [0, 0, 1, 0]
  expect counts([], List.filled(times, scan(:transfer))) == [0, 0, 0, 1]
}

test "one transfer scan is enough, wherever it comes" {
  var scans = List.filled(3, scan(:local))
  scans[each(0..3)] = scan(:transfer)
  expect counts(scans, []) == [0, 1, 0, 0]
  expect counts([], scans) == [0, 0, 0, 1]
}

test "a bag that leaves on the aircraft that brought it is one transfer" {
  expect counts([scan(each(Routing.all))], [scan(each(Routing.all))]) == [0, 0, 0, 1]
}

test "a bag that changes aircraft is billed once over both visits" {
  scans = [scan(:transfer), scan(:transfer)]
  brought = identify(scans, []).counts()
  taken = identify([], scans).counts()
  expect brought.arrival_charges(1).total + brought.departure_charges(1, 5).total == 0
  expect taken.arrival_charges(1).total + taken.departure_charges(1, 5).total == 5
}
