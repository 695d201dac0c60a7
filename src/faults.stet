// Finds every visit that keeps a run from being billed, so that all can be mended in one go.
import ./billing
import ./contradictions { Contradiction }
import ./matching { NameKey, name_key }
import ./money { TooLarge }
import ./tariff { Tariff }
import ./visit { Name, Visit }

// A visit's position in the run's list.
pub type Place = Int where it >= 1

pub data Fault { place: Place, reference: Name, reason: Reason }

// A visit gets the first of these that applies.
pub type Reason =
  | contradiction(Contradiction)
  | too_large
  | same_reference(other: Place)
  | same_aircraft(other: Place)  // at the same time, here and throughout this file

Reason is Shown {
  fn text(self) -> LogLine {
    match self {
      :contradiction(contradiction) => "{contradiction}"
      :too_large => "{TooLarge {}}"
      :same_reference(other) => "visit {other} has the same reference"
      :same_aircraft(other) => "the aircraft is on visit {other} at the same time"
    }
  }
}

Fault is Shown {
  fn text(self) -> LogLine { "visit {@place} ({@reference}): {@reason}" }
}

// Their registrations match, and each lands before the other takes off.
spec fn have_same_aircraft(a: Visit, b: Visit) -> Bool {
  name_key(a.aircraft.registration) == name_key(b.aircraft.registration)
    and a.arrival.runway_time < b.departure.runway_time
    and b.arrival.runway_time < a.departure.runway_time
}

spec fn another_has_same_reference(visits: [Visit], at: Int) -> Bool {
  0 <= at < visits.size and any other in 0..visits.size {
    other != at and visits[other].reference == visits[at].reference
  }
}

spec fn another_has_same_aircraft(visits: [Visit], at: Int) -> Bool {
  0 <= at < visits.size and any other in 0..visits.size {
    other != at and have_same_aircraft(visits[at], visits[other])
  }
}

pub spec fn have_own_references(visits: [Visit]) -> Bool {
  every later in 0..visits.size {
    every earlier in 0..later { visits[earlier].reference != visits[later].reference }
  }
}

// One for each visit that's at fault, in the list's order.
pub fn find(prices: Tariff, visits: [Visit]) -> List<Fault> {
  claim every at, records in visits {
    result.any(fault => fault.place == at + 1)
      == (not (billing.bill(prices, records) succeeds)
        or another_has_same_reference(visits, at)
        or another_has_same_aircraft(visits, at))
  }

  claim every fault in result {
    fault.place <= visits.size and fault.reference == visits[fault.place - 1].reference
  }

  claim every later in 1..result.size { result[later - 1].place < result[later].place }
  claim if result.is_empty() { have_own_references(visits) }
  claim if result.is_empty() {
    every records in visits { billing.is_consistent(prices, records) }
  }

  same_reference = find_same_reference(visits)
  same_aircraft = find_same_aircraft(visits)

  var found = List<Fault>()
  for at, records in visits {
    invariant every fault in found {
      fault.place <= at and fault.reference == visits[fault.place - 1].reference
    }

    reason = refusal_alone(prices, records)
      else same_reference[at].map(other => Reason.same_reference(other + 1))
      else same_aircraft[at].map(other => Reason.same_aircraft(other + 1))
      else continue
    found.push(Fault { place: at + 1, reference: records.reference, reason })
  }

  found
}

// Only billing the visit shows whether its amounts fit.
fn refusal_alone(prices: Tariff, records: Visit) -> Reason? {
  claim (result is none) == (billing.bill(prices, records) succeeds)
  claim if result is none { billing.is_consistent(prices, records) }

  _ = billing.bill(prices, records) catch e {
    return match e {
      Contradiction(contradiction) => :contradiction(contradiction)
      TooLarge(_) => :too_large
    }
  }

  none
}

// For each visit, the index of another with its reference.
fn find_same_reference(visits: [Visit]) -> List<Size?> {
  claim result.size == visits.size
  claim every at, other in result {
    (other is not none) == another_has_same_reference(visits, at)
  }

  var others = List<Size?>.filled(visits.size, none), first_uses = Map<Text, Size>()
  for at, records in visits {
    invariant every reference, first in first_uses {
      first < at and visits[first].reference == reference
    }

    invariant every done in 0..at {
      first_uses.get(visits[done].reference) is some(first)
        and (first == done or (others[done] is not none and others[first] is not none))
    }

    invariant every one, found in others {
      if found is some(other) {
        other < visits.size and other != one and visits[other].reference == visits[one].reference
      }
    }

    if first_uses.get(records.reference) is some(first) {
      others[at] = first
      others[first] = at
    } else {
      first_uses[records.reference] = at
    }
  }

  others
}

// The time that an aircraft spent at the airport, by one visit's records.
data Presence { visit: Size, aircraft: NameKey, landing: Moment, takeoff: Moment }

fn Presence.new(at: Size, records: Visit) -> Presence {
  Presence {
    visit: at,
    aircraft: name_key(records.aircraft.registration),
    landing: records.arrival.runway_time,
    takeoff: records.departure.runway_time,
  }
}

// If a visit's times run backward, only those that land before its take-off can have its aircraft.
fn Presence.start(self) -> Moment { min(@landing, @takeoff) }

fn Presence.has_same_aircraft(self, other: Presence) -> Bool {
  @aircraft == other.aircraft and @landing < other.takeoff and other.landing < @takeoff
}

// For each visit, the index of another that has its aircraft at the same time.
fn find_same_aircraft(visits: [Visit]) -> List<Size?> {
  claim result.size == visits.size
  claim every at, other in result { (other is not none) == another_has_same_aircraft(visits, at) }

  var by_start = List.filled_by(visits.size, at => Presence(at, visits[at]))
  spec presences = by_start
  by_start.sort_by(presence => (presence.start(), presence.takeoff))
  proof permutation_has_same_items(presences, by_start)
  others = sweep(by_start)

  // These steps carry what the sweep found among the sorted presences back to the visits.
  prove every a in 0..visits.size {
    every b in 0..visits.size {
      presences[a].has_same_aircraft(presences[b]) == have_same_aircraft(visits[a], visits[b])
    }
  }

  prove every a in presences {
    every b in presences {
      if a.visit != b.visit and a.has_same_aircraft(b) { others[a.visit] is not none }
    }
  }

  prove every a in presences {
    if others[a.visit] is not none {
      any b in presences { a.visit != b.visit and a.has_same_aircraft(b) }
    }
  }

  others
}

// Going through time, each need only be compared with its aircraft's last to take off so far.
fn sweep(by_start: [Presence]) -> List<Size?> {
  proved require every presence in by_start { presence.visit < by_start.size }
  proved require every later in 0..by_start.size {
    every earlier in 0..later {
      (a, b) = (by_start[earlier], by_start[later])
      a.visit != b.visit
        and (a.start() < b.start() or (a.start() == b.start() and a.takeoff <= b.takeoff))
    }
  }

  claim result.size == by_start.size
  claim every a in by_start {
    (result[a.visit] is not none)
      == any b in by_start { a.visit != b.visit and a.has_same_aircraft(b) }
  }

  var others = List<Size?>.filled(by_start.size, none), last_to_leave = Map<NameKey, Size>()
  for at, presence in by_start {
    invariant every aircraft, last in last_to_leave {
      last < at and by_start[last].aircraft == aircraft
    }

    invariant every done in 0..at {
      last_to_leave.get(by_start[done].aircraft) is some(last)
        and by_start[done].takeoff <= by_start[last].takeoff
    }

    invariant every a in 0..at {
      every b in 0..at {
        if a != b and by_start[a].has_same_aircraft(by_start[b]) {
          others[by_start[a].visit] is not none
        }
      }
    }

    invariant every a in by_start {
      if others[a.visit] is not none {
        any b in by_start { a.visit != b.visit and a.has_same_aircraft(b) }
      }
    }

    if last_to_leave.get(presence.aircraft) is some(last) {
      other = by_start[last]
      if presence.has_same_aircraft(other) {
        others[presence.visit] = other.visit
        others[other.visit] = presence.visit
      }

      if presence.takeoff <= other.takeoff { continue }
    }

    last_to_leave[presence.aircraft] = at
  }

  others
}
