# Notes

## Open questions
None.

## Rules that must always hold
1. A transferring bag is billed once, however often it's scanned. In a run, no bag is billed twice, and every bag that leaves is billed exactly once.
2. Towing between stands never restarts free parking. The parking clock starts within the longest taxi of the landing, and stops within it of the take-off.
3. A rebate never exceeds the charges that it applies to, so the airport never pays an airline for a visit.
4. An aircraft without noise figures takes the tariff's default class. One with figures takes the quietest class that they qualify for.
5. Every amount follows from the basis that's shown beside it, and all sums agree to the cent. An invoice's total is the sum of its lines. Each visit of a run is on just its own airline's statement, once, and a statement's total is the sum of its invoices less its volume rebate.
6. Times that contradict each other are refused, and never billed by a guess.
7. No flight gets two rebates with matching names on the same kind of charge, and no aircraft is billed for two visits at once in a run. Case of A to Z, spacing and punctuation never get around either rule.
8. The order in which a run's visits are listed changes no statement, and a visit that shares no tag with another gets the invoice that it gets alone.
9. A run is billed whole or not at all, and a refusal names every visit that's at fault.
10. A released program can reopen any invoice or run that the library wrote, and gets the same one back. A line whose amount doesn't follow from its basis is refused, without a crash.

## Other rules
- The tariff has no dates of its own. The caller chooses the one that's in force, and it prices the whole visit.
- An airport goes by its IATA code of three capital letters, an airline by its code of two capitals or a capital and a digit, and a bag by its tag's ten digits. Other spellings are refused.
- A time needs its UTC offset, and has to be in the years 0 to 9999. The printed invoice shows Dutch time, and the JSON one UTC, both with any fraction of a second down to a microsecond. Finer digits are dropped as a time is read, so they don't count toward a taxi or parking.
- Dutch time follows the summer-time rule that has held since 1996, whatever the year.
- The minutes parked are rounded up.
- Noise figures come as all three points or not at all.
- A taxi that's too long is reported only if there's no other contradiction, and the taxi in if both are. The message gives its minutes, rounded up, and the limit, and says that a stay may be missing.
- A rebate's percentage is of the charges before any rebate, and `per_passenger` counts local and transferring passengers alike.
- Passenger, bag and parking lines are shown even when they come to nothing, and so is an earned rebate with nothing left to apply to.
- An arrival's "billed to the onward flight" counts its transferring bags that this visit's departure doesn't have, unmatched ones included. That goes by the bag and not the tag, so a bag counts there if the departure has its tag as a new bag.
- "Billed to a later flight" is a flight's last bag line, and is left out when there are none. Its `type` in the JSON is `later_bags`.
- A visit with several faults gets the first of these reasons: why it would be refused alone, a repeated reference, its aircraft being on another visit. The last two give the place of one such other visit.
- A visit that would be refused alone is still compared with the others, by its reference and its runway times as they're given, even if they run backward.
- If no visit is at fault, but a sum, or an invoice with the run's bags, is too large to bill, the run is refused with exit 1 and one line that names no visit.
- A tag is listed as unmatched once for each bag that's unmatched under it. A run with none says so.
- A visit with no runway charges left still counts toward `after_visits`, or among the visits that earned a volume rebate.
- A tariff's `volume_rebate` can't be `null`.
