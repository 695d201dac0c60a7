// Tells one visit's bags apart by their scans, and prices an invoice's bags.
//
// Bags are identified in two places, and each gives a `BagCounts`, which is priced here:
// - `identify` serves a visit that's billed by itself, and sees only that visit's scans.
// - `trace`, in src/tracing.stet, serves a run, and follows each tag through all of its flights.
//
// `trace` claims that they agree on a visit that shares no tag with another, so a change to either
// rule that parts them fails that proof.
//
// A transferring bag is scanned on two aircraft, which are billed apart. So that it's billed once,
// only the flight that takes it away pays for it.
import ./invoice { Section }
import ./lines { Basis, Items, LaterBags, Line, OnwardBags }
import ./money { Count, Price }
import ./visit { BagTag, Scan }

pub data Bags {
  arriving_local: Set<BagTag>,
  onward: Set<BagTag>,  // transferring to another aircraft, whose visit pays
  departing_local: Set<BagTag>,
  departing_transfer: Set<BagTag>,
}

pub spec fn is_scanned(tag: BagTag, scans: [Scan]) -> Bool {
  any scan in scans { scan.tag == tag }
}

spec fn is_marked(tag: BagTag, scans: [Scan]) -> Bool {
  any scan in scans { scan.tag == tag and scan.routing == :transfer }
}

// One scan that says so is enough, and so is coming in and going out under the same tag.
pub spec fn transfers(tag: BagTag, inbound: [Scan], outbound: [Scan]) -> Bool {
  is_marked(tag, inbound)
    or is_marked(tag, outbound)
    or (is_scanned(tag, inbound) and is_scanned(tag, outbound))
}

spec fn times_billed(tag: BagTag, bags: Bags) -> Int {
  [
    bags.arriving_local.has(tag),
    bags.departing_local.has(tag),
    bags.departing_transfer.has(tag),
  ].count(is_billed => is_billed)
}

pub fn identify(inbound: [Scan], outbound: [Scan]) -> Bags {
  claim every tag: BagTag {
    came = is_scanned(tag, inbound)
    left = is_scanned(tag, outbound)
    is_transfer = transfers(tag, inbound, outbound)
    result.arriving_local.has(tag) == (came and not is_transfer)
      and result.onward.has(tag) == (came and is_transfer and not left)
      and result.departing_local.has(tag) == (left and not is_transfer)
      and result.departing_transfer.has(tag) == (left and is_transfer)
  }

  // No bag is billed twice on one invoice, and none leaves unbilled.
  claim every tag: BagTag { times_billed(tag, result) <= 1 }
  claim every scan in outbound { times_billed(scan.tag, result) == 1 }

  // A bag that the next aircraft's visit will pay for isn't billed here too.
  claim every scan in inbound {
    if scan.routing == :transfer and not is_scanned(scan.tag, outbound) {
      times_billed(scan.tag, result) == 0
    }
  }

  arrived = tags(inbound)
  departed = tags(outbound)
  transferring =
    transfer_tags(inbound).union(transfer_tags(outbound)).union(arrived.intersection(departed))

  Bags {
    arriving_local: arrived.difference(transferring),
    onward: arrived.intersection(transferring).difference(departed),
    departing_local: departed.difference(transferring),
    departing_transfer: departed.intersection(transferring),
  }
}

// A bag comes in on one aircraft, isn't scanned for its departure, and leaves on another. The
// second visit always bills it, so it's billed once just when an inbound scan marks it.
pub proof fn changing_aircraft_is_billed_once(
  tag: BagTag,
  first_inbound: [Scan],
  first_outbound: [Scan],
  second_inbound: [Scan],
  second_outbound: [Scan],
) {
  require is_scanned(tag, first_inbound), not is_scanned(tag, first_outbound)
  require is_scanned(tag, second_outbound)

  spec first = identify(first_inbound, first_outbound)
  spec second = identify(second_inbound, second_outbound)

  claim times_billed(tag, second) == 1
  claim (times_billed(tag, first) + times_billed(tag, second) == 1) == is_marked(tag, first_inbound)
}

pub fn tags(scans: [Scan]) -> Set<BagTag> {
  claim every tag: BagTag { result.has(tag) == is_scanned(tag, scans) }

  Set.of(scans.map(scan => scan.tag))
}

pub fn transfer_tags(scans: [Scan]) -> Set<BagTag> {
  claim every tag: BagTag { result.has(tag) == is_marked(tag, scans) }

  tags(scans.filter(scan => scan.routing == :transfer))
}

// How many bags go on each of an invoice's bag lines.
pub data BagCounts {
  arriving_local: Count = 0,
  onward: Count = 0,
  arriving_later: Count = 0,  // billed to a later flight, which only a run can know
  departing_local: Count = 0,
  departing_transfer: Count = 0,
  departing_later: Count = 0,
}

pub fn Bags.counts(self) -> BagCounts {
  BagCounts {
    arriving_local: @arriving_local.size,
    onward: @onward.size,
    departing_local: @departing_local.size,
    departing_transfer: @departing_transfer.size,
  }
}

spec fn later_bases(count: Count) -> [Basis] {
  if count == 0 { [] } else { [:later_bags(LaterBags { count })] }
}

pub spec fn BagCounts.arrival_bases(self, local_price: Price) -> [Basis] {
  [
    Basis.bags(Items { routing: :local, count: @arriving_local, price: local_price }),
    Basis.onward_bags(OnwardBags { count: @onward }),
  ] + later_bases(@arriving_later)
}

pub spec fn BagCounts.departure_bases(self, local_price: Price, transfer_price: Price) -> [Basis] {
  [
    Basis.bags(Items { routing: :local, count: @departing_local, price: local_price }),
    Basis.bags(Items { routing: :transfer, count: @departing_transfer, price: transfer_price }),
  ] + later_bases(@departing_later)
}

pub fn BagCounts.arrival_charges(self, local_price: Price) -> Section {
  claim succeeds == money.fits(@arriving_local * local_price.units)
  claim if succeeds { result.bases() == @arrival_bases(local_price) }
  claim if succeeds { result.charged.units == @arriving_local * local_price.units }

  local = Items { routing: :local, count: @arriving_local, price: local_price }
  onward = OnwardBags { count: @onward }
  Section([Line(:bags(local)), Line(:onward_bags(onward))] + later_lines(@arriving_later))
}

pub fn BagCounts.departure_charges(self, local_price: Price, transfer_price: Price) -> Section {
  spec owed = @departing_local * local_price.units + @departing_transfer * transfer_price.units

  claim succeeds == money.fits(owed)
  claim if succeeds {
    result.bases() == @departure_bases(local_price, transfer_price)
  }

  claim if succeeds { result.charged.units == owed }

  local = Items { routing: :local, count: @departing_local, price: local_price }
  transfer = Items { routing: :transfer, count: @departing_transfer, price: transfer_price }
  Section([Line(:bags(local)), Line(:bags(transfer))] + later_lines(@departing_later))
}

fn later_lines(count: Count) -> List<Line> {
  if count == 0 { [] } else { [Line(:later_bags(LaterBags { count }))] }
}
