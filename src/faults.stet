// Finds every visit that keeps a run from being billed, so that all can be mended in one go.
import ./billing
import ./money { TooLarge }
import ./tariff { Tariff }
import ./visit { Contradiction, Name, Visit }

// A visit's position in the run's list.
pub type Place = Int where it >= 1

pub data Fault { place: Place, reference: Name, reason: Reason }

// A visit gets the first of these that applies.
pub type Reason =
  | contradiction(Contradiction)
  | too_large
  | same_reference(other: Place)
  | same_aircraft(other: Place)

Reason is Shown {
  fn text(self) -> LogLine {
    match self {
      :contradiction(contradiction) => "{contradiction}"
      :too_large => "{TooLarge {}}"
      :same_reference(other) => "visit {other} has the same reference"
      :same_aircraft(other) => "the aircraft is on visit {other} at the same time"
    }
  }
}

Fault is Shown {
  fn text(self) -> LogLine { "visit {@place} ({@reference}): {@reason}" }
}

// One for each visit that's at fault, in the list's order.
pub fn find(prices: Tariff, visits: [Visit]) -> List<Fault> {
  namesakes = find_namesakes(visits)
  clashes = find_clashes(visits)

  var found = List<Fault>()
  for at, records in visits {
    reason = refusal_alone(prices, records)
      else namesakes[at].map(other => Reason.same_reference(other + 1))
      else clashes[at].map(other => Reason.same_aircraft(other + 1))
      else continue
    found.push(Fault { place: at + 1, reference: records.reference, reason })
  }

  found
}

// Only billing the visit shows whether its amounts fit.
fn refusal_alone(prices: Tariff, records: Visit) -> Reason? {
  _ = billing.bill(prices, records) catch e {
    return match e {
      Contradiction(contradiction) => :contradiction(contradiction)
      TooLarge(_) => :too_large
    }
  }

  none
}

// For each visit, the index of another with its reference.
fn find_namesakes(visits: [Visit]) -> List<Size?> {
  var others = List<Size?>.filled(visits.size, none), first_uses = Map<Text, Size>()
  for at, records in visits {
    if first_uses.get(records.reference) is some(first) {
      others[at] = first
      others[first] = at
    } else {
      first_uses[records.reference] = at
    }
  }

  others
}

// The time that an aircraft spent at the airport, by one visit's records.
data Presence { visit: Size, aircraft: Text, landing: Moment, takeoff: Moment }

fn Presence.new(at: Size, records: Visit) -> Presence {
  Presence {
    visit: at,
    aircraft: plain_registration(records.aircraft.registration),
    landing: records.arrival.runway_time,
    takeoff: records.departure.runway_time,
  }
}

fn plain_registration(written: Str) -> Text {
  written.replace("-", "").replace(" ", "").upper_ascii()
}

// For each visit, the index of another that has its aircraft at the same time. Going through time,
// each need only be compared with the aircraft's visit that takes off last so far.
fn find_clashes(visits: [Visit]) -> List<Size?> {
  // A visit whose times run backward clashes only with those that land before its take-off.
  by_start = List
    .filled_by(visits.size, at => Presence(at, visits[at]))
    .sorted_by(presence => (min(presence.landing, presence.takeoff), presence.takeoff))

  var others = List<Size?>.filled(visits.size, none), last_to_leave = Map<Text, Size>()
  for at, presence in by_start {
    if last_to_leave.get(presence.aircraft) is some(last) {
      other = by_start[last]
      if other.landing < presence.takeoff and presence.landing < other.takeoff {
        others[presence.visit] = other.visit
        others[other.visit] = presence.visit
      }

      if presence.takeoff <= other.takeoff { continue }
    }

    last_to_leave[presence.aircraft] = at
  }

  others
}
